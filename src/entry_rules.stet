// What each rule about entries asks of one change to one entry. `was` is none for an entry that's
// being added, and `now` is none for one that's being deleted.
import time { Date }
import ../share/rates { Schedule }
import ./author
import ./entry { Entry }
import ./pricing
import ./question_rules

// Whoever makes a change, and when.
pub data Actor { id: Text, is_founder: Bool, at: Moment, today: Date }

pub fn Actor.is_server(self) -> Bool { author.with_id(@id) is :server }

pub fn only_its_founder_writes(was: Entry?, now: Entry?, actor: Actor) -> Bool {
  if was is some(first) and now is some(second) {
    if first.founder_id != second.founder_id { return false }
    if first.contribution == second.contribution { return true }
  }

  actor.is_founder
    and (was?.founder_id == actor.id or (was is none and now?.founder_id == actor.id))
}

// An entry is priced when it's logged or edited, and at no other time.
pub fn has_its_periods_rate(was: Entry?, now: Entry?, actor: Actor, schedule: Schedule) -> Bool {
  second = now else return true
  if was is some(first) and first.contribution == second.contribution {
    return first.rate == second.rate
  }

  pricing.is_rate_for(schedule, actor.today, second.contribution, second.rate)
}

// Its days run forward, and have room for its hours.
pub fn fits_its_days(was: Entry?, now: Entry?) -> Bool {
  logged = now?.contribution else return true
  if was?.contribution == logged { return true }
  days = time.days_between(logged.day, logged.until else logged.day) + 1
  days >= 1 and (logged.kind is not :hours or logged.amount.units <= 2_400 * days)
}

// Asked of the entry whose receipt was attached, replaced or removed.
pub fn receipt_may_change(was: Entry?, now: Entry?, actor: Actor) -> Bool {
  actor.is_founder and was?.founder_id == actor.id and now?.vouch is none
}

// All that an observer changes is what becomes of a waiting repayment.
pub fn observer_only_settles(was: Entry?, now: Entry?, actor: Actor) -> Bool {
  if actor.is_founder or question_rules.is_reopening(was, now, actor) { return true }
  first = was else return false
  second = now else return false
  first.proposal is not none
    and second.proposal is none
    and (second.contribution, second.vouch, second.question)
      == (first.contribution, first.vouch, first.question)
}

// Every decision quotes the revision that it was made on, so one from an older screen is refused.
pub fn revision_goes_up(was: Entry?, now: Entry?) -> Bool {
  first = was else return true
  second = now else return true
  second.revision > first.revision
}
