// Spreads a payout's total over the entries that it draws on. Each list of entries has their ids,
// and is in the order they were logged unless it says otherwise.
import ../share/contribution { Amount }
import ../share/rates { Hundredths }
import ./entry { Entry, Version }
import ./payout { Order, Part, Terms }

// What a payout does with an entry. It passes over one that's `waiting` or `too_recent`.
pub type Use = drawn_on | waiting | too_recent | not_owed

pub fn use_of(saved: Entry, terms: Terms) -> Use {
  is_owed = saved.founder_id == terms.founder_id
    and saved.contribution.kind == terms.kind
    and saved.vouch is not none
    and saved.left() > 0
  if not is_owed { return :not_owed }
  if saved.proposal is not none { return :waiting }
  if saved.contribution.last_day() > terms.day { :too_recent } else { :drawn_on }
}

// The largest total that the entries can take.
pub fn most(entries: [(Text, Entry)], terms: Terms) -> Hundredths {
  entries
    .filter(((_, saved)) => use_of(saved, terms) is :drawn_on)
    .sum(((_, saved)) => saved.left())
}

pub fn parts_of(entries: [(Text, Entry)], terms: Terms) -> List<Part> {
  require terms.total <= most(entries, terms)

  sources = entries.filter(((_, saved)) => use_of(saved, terms) is :drawn_on)
  fill(in_order(sources, terms.order), terms.total)
}

fn in_order(entries: [(Text, Entry)], order: Order) -> List<(Text, Entry)> {
  oldest_first = entries.sorted_by(((_, saved)) => saved.contribution.last_day())
  if order is :oldest_first { oldest_first } else { oldest_first.reversed() }
}

// Repays each of `sources` all that it has left, in their order, until the total runs out.
fn fill(sources: [(Text, Entry)], total: Hundredths) -> List<Part> {
  var parts = List<Part>(), rest = total
  for (id, saved) in sources {
    if rest == 0 { break }
    amount: Amount = min(rest, saved.left())
    points = contribution.points_for(amount, saved.rate)
    parts.push(Part { entry: Version { id, revision: saved.revision }, amount, points })
    rest -= amount
  }

  parts
}
