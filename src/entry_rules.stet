// What each rule about entries asks of one change to one entry. `was` is none for an entry that's
// being added, and `now` is none for one that's being deleted.
import time { Date }
import ../share/rates { Schedule }
import ./entry { Entry }
import ./pricing

// Whoever makes a change, and when.
pub data Actor { id: Text, is_founder: Bool, today: Date }

pub fn only_its_founder_writes(was: Entry?, now: Entry?, actor: Actor) -> Bool {
  if was is some(first) and now is some(second) {
    if first.founder_id != second.founder_id { return false }
    if first.contribution == second.contribution { return true }
  }

  actor.is_founder
    and (was?.founder_id == actor.id or (was is none and now?.founder_id == actor.id))
}

// An entry is priced when it's logged or edited, and at no other time.
pub fn has_its_periods_rate(was: Entry?, now: Entry?, actor: Actor, schedule: Schedule) -> Bool {
  second = now else return true
  if was is some(first) and first.contribution == second.contribution {
    return first.rate == second.rate
  }

  pricing.is_rate_for(schedule, actor.today, second.contribution, second.rate)
}
