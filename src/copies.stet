// Finds the entries that may have been logged twice. It's only a warning, since a repeat can be
// real.
import time { Date }
import ../share/contribution { Amount }
import ../share/rates { Kind }
import ./entry { Entry }

// The other entry, which one may be a copy of.
pub data Twin { id: Text, description: Text }

// What two entries have in common if one may be a copy.
data Likeness { founder_id: Text, kind: Kind, amount: Amount, day: Date, last_day: Date }

fn likeness(saved: Entry) -> Likeness {
  logged = saved.contribution
  Likeness {
    founder_id: saved.founder_id,
    kind: logged.kind,
    amount: logged.amount,
    day: logged.day,
    last_day: logged.last_day(),
  }
}

// Returns none unless `saved` is a possible copy. `entries` has ids, and is in the order they were
// logged.
pub fn twin_of(entries: [(Text, Entry)], id: Str, saved: Entry) -> Twin? {
  if saved.vouch is not none { return none }
  wanted = likeness(saved)
  (twin_id, twin) =
    try entries.first_where(((other_id, other)) => other_id != id and likeness(other) == wanted)
  Twin { id: twin_id, description: twin.contribution.description }
}

// Each entry's twin, in the same order. Calling `twin_of` for each would compare every pair.
pub fn twins_of(entries: [(Text, Entry)]) -> List<Twin?> {
  var alike = Map<Likeness, List<Twin>>()
  for (id, saved) in entries {
    alike.get_or_insert(likeness(saved), [])
      .push(Twin { id, description: saved.contribution.description })
  }

  entries.map(((id, saved)) => {
    if saved.vouch is not none { return none }
    copy try alike[likeness(saved)].first_where(other => other.id != id)
  })
}
