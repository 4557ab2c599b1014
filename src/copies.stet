// Finds the entries that may have been logged twice. It's only a warning, since a repeat can be
// real. payment_copies.stet does the same for payments.
import time { Date }
import ../share/contribution { Amount }
import ../share/rates { Kind }
import ./entry { Entry }

// The other entry, which one may be a copy of.
pub data EntryTwin { id: Text, description: Text }

// What two entries have in common if one may be a copy.
data EntryLikeness { founder_id: Text, kind: Kind, amount: Amount, day: Date, last_day: Date }

fn likeness(saved: Entry) -> EntryLikeness {
  logged = saved.contribution
  EntryLikeness {
    founder_id: saved.founder_id,
    kind: logged.kind,
    amount: logged.amount,
    day: logged.day,
    last_day: logged.last_day(),
  }
}

pub spec fn are_alike(first: Entry, second: Entry) -> Bool {
  (one, other) = (first.contribution, second.contribution)
  first.founder_id == second.founder_id
    and (one.kind, one.amount, one.day) == (other.kind, other.amount, other.day)
    and one.last_day() == other.last_day()
}

// An unvouched entry's twin is the first of the others that are like it.
pub spec fn expected_twin(entries: [(Text, Entry)], id: Str, saved: Entry) -> EntryTwin? {
  if saved.vouch is not none { return none }
  entries
    .first_where(((other_id, other)) => other_id != id and are_alike(other, saved))
    .map(((twin_id, twin)) => EntryTwin { id: twin_id, description: twin.contribution.description })
}

// Returns none unless `saved` is a possible copy. `entries` has ids, and is in the order they were
// logged.
pub fn twin_of(entries: [(Text, Entry)], id: Str, saved: Entry) -> EntryTwin? {
  claim result == expected_twin(entries, id, saved)

  if saved.vouch is not none { return none }
  wanted = likeness(saved)
  (twin_id, twin) =
    try entries.first_where(((other_id, other)) => other_id != id and likeness(other) == wanted)
  EntryTwin { id: twin_id, description: twin.contribution.description }
}

// Each entry's twin, in the same order. Calling `twin_of` for each would compare every pair.
pub fn twins_of(entries: [(Text, Entry)]) -> List<EntryTwin?> {
  claim result.size == entries.size
  claim every i, (id, saved) in entries { result[i] == expected_twin(entries, id, saved) }

  groups = by_likeness(entries)
  entries.map(((id, saved)) => {
    proof its_group_has_its_twin(entries, id, saved)
    if saved.vouch is not none { return none }
    copy try groups[likeness(saved)].first_where(other => other.id != id)
  })
}

spec fn group(entries: [(Text, Entry)], wanted: EntryLikeness) -> [EntryTwin] {
  entries
    .filter(((_, saved)) => likeness(saved) == wanted)
    .map(((id, saved)) => EntryTwin { id, description: saved.contribution.description })
}

fn by_likeness(entries: [(Text, Entry)]) -> Map<EntryLikeness, List<EntryTwin>> {
  claim every wanted: EntryLikeness { (result.get(wanted) else []) == group(entries, wanted) }

  var groups = Map<EntryLikeness, List<EntryTwin>>()
  for done, (id, saved) in entries {
    invariant every wanted: EntryLikeness {
      (groups.get(wanted) else []) == group(entries[..done], wanted)
    }

    groups.get_or_insert(likeness(saved), [])
      .push(EntryTwin { id, description: saved.contribution.description })
  }

  groups
}

proof fn its_group_has_its_twin(entries: [(Text, Entry)], id: Str, saved: Entry) {
  claim if saved.vouch is none {
    group(entries, likeness(saved)).first_where(other => other.id != id)
      == expected_twin(entries, id, saved)
  }

  if entries.size > 0 { its_group_has_its_twin(entries[1..], id, saved) }
}
