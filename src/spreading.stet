// Spreads a payout's total over the entries that it draws on. Each list of entries has their ids,
// and is in the order they were logged unless it says otherwise.
import ../share/contribution { Amount }
import ../share/rates { Hundredths }
import ./entry { Entry, Version }
import ./payout { Order, Part, Terms }

// What a payout does with an entry. It passes over one that's `waiting` or `too_recent`.
pub type Use = drawn_on | waiting | too_recent | not_owed

pub fn use_of(saved: Entry, terms: Terms) -> Use {
  // The claim on `parts_of` calls this too, so only this one would notice a slip here.
  claim (result is :drawn_on)
    == ((saved.founder_id == terms.founder_id and saved.contribution.kind == terms.kind)
      and (saved.vouch is not none and saved.proposal is none)
      and saved.repaid() < saved.contribution.amount
      and max(saved.contribution.day, saved.contribution.until else saved.contribution.day)
        <= terms.day)

  is_owed = saved.founder_id == terms.founder_id
    and saved.contribution.kind == terms.kind
    and saved.vouch is not none
    and saved.left() > 0
  if not is_owed { return :not_owed }
  if saved.proposal is not none { return :waiting }
  if saved.contribution.last_day() > terms.day { :too_recent } else { :drawn_on }
}

// The largest total that the entries can take.
pub fn most(entries: [(Text, Entry)], terms: Terms) -> Hundredths {
  entries
    .filter(((_, saved)) => use_of(saved, terms) is :drawn_on)
    .sum(((_, saved)) => saved.left())
}

pub fn parts_of(entries: [(Text, Entry)], terms: Terms) -> List<Part> {
  require terms.total <= most(entries, terms)
  claim result.sum(part => part.amount.units) == terms.total.units
  claim every i, part in result {
    any (id, saved) in entries {
      use_of(saved, terms) is :drawn_on
        and is_part_of(part, id, saved, is_last: i == result.size - 1)
    }
  }

  sources = entries.filter(((_, saved)) => use_of(saved, terms) is :drawn_on)
  fill(in_order(sources, terms.order), terms.total)
}

fn in_order(entries: [(Text, Entry)], order: Order) -> List<(Text, Entry)> {
  claim is_permutation(result, entries)
  claim every j in 0..result.size {
    every i in 0..j {
      (first, second) = (result[i].1.contribution.last_day(), result[j].1.contribution.last_day())
      if order is :oldest_first { first <= second } else { first >= second }
    }
  }

  oldest_first = entries.sorted_by(((_, saved)) => saved.contribution.last_day())
  if order is :oldest_first { oldest_first } else { oldest_first.reversed() }
}

// Repays each of `sources` all that it has left, in their order, until the total runs out.
fn fill(sources: [(Text, Entry)], total: Hundredths) -> List<Part> {
  require 0 <= total <= sources.sum(((_, saved)) => saved.left())
  claim result.sum(part => part.amount.units) == total.units and result.size <= sources.size
  claim every i, part in result {
    is_part_of(part, sources[i].0, sources[i].1, is_last: i == result.size - 1)
  }

  var parts = List<Part>(), rest = total
  for done, (id, saved) in sources {
    invariant parts.size == done
      and parts.sum(part => part.amount.units) == total.units - rest.units
    invariant 0 <= rest <= sources[done..].sum(((_, later)) => later.left())
    invariant every i, part in parts {
      is_part_of(part, sources[i].0, sources[i].1, is_last: i == done - 1 and rest == 0)
    }

    if rest == 0 { break }
    amount: Amount = min(rest, saved.left())
    points = contribution.points_for(amount, saved.rate)
    parts.push(Part { entry: Version { id, revision: saved.revision }, amount, points })
    rest -= amount
  }

  parts
}

// It quotes the entry's revision, and has its rate. Only the last part may leave anything.
spec fn is_part_of(part: Part, id: Text, saved: Entry, is_last: Bool) -> Bool {
  part.entry == Version { id, revision: saved.revision }
    and part.points.units == part.amount.units * saved.rate.units
    and (part.amount == saved.left() or (is_last and part.amount < saved.left()))
}
