// What each rule about entries asks of one change to one entry. `was` is none for an entry that's
// being added, and `now` is none for one that's being deleted.
import time { Date }
import ../share/rates { Schedule }
import ./author
import ./entry { Entry, Repayment, time_to_take_back, Vouch }
import ./pricing

// Whoever makes a change, and when.
pub data Actor { id: Text, is_founder: Bool, at: Moment, today: Date }

pub fn Actor.is_server(self) -> Bool { author.with_id(@id) is :server }

pub fn only_its_founder_writes(was: Entry?, now: Entry?, actor: Actor) -> Bool {
  if was is some(first) and now is some(second) {
    if first.founder_id != second.founder_id { return false }
    if first.contribution == second.contribution { return true }
  }

  actor.is_founder
    and (was?.founder_id == actor.id or (was is none and now?.founder_id == actor.id))
}

// An entry is priced when it's logged or edited, and at no other time.
pub fn has_its_periods_rate(was: Entry?, now: Entry?, actor: Actor, schedule: Schedule) -> Bool {
  second = now else return true
  if was is some(first) and first.contribution == second.contribution {
    return first.rate == second.rate
  }

  pricing.is_rate_for(schedule, actor.today, second.contribution, second.rate)
}

// Its days run forward, and have room for its hours.
pub fn fits_its_days(was: Entry?, now: Entry?) -> Bool {
  logged = now?.contribution else return true
  if was?.contribution == logged { return true }
  days = time.days_between(logged.day, logged.until else logged.day) + 1
  days >= 1 and (logged.kind is not :hours or logged.amount.units <= 2_400 * days)
}

// Every decision quotes the revision that it was made on, so one from an older screen is refused.
pub fn revision_goes_up(was: Entry?, now: Entry?) -> Bool {
  first = was else return true
  second = now else return true
  second.revision > first.revision
}

// One question is open at a time. Another founder asks it, and its own founder or a vouch closes
// it.
pub fn question_is_anothers(was: Entry?, now: Entry?, actor: Actor) -> Bool {
  second = now else return true
  if second.question == was?.question or is_reopening(was, now, actor) { return true }
  asked = second.question
    else return actor.id == second.founder_id or (was?.vouch is none and second.vouch is not none)

  was?.question is none
    and second.vouch is none
    and asked.by == actor.id
    and actor.id != second.founder_id
}

// Whether the server gives an unvouched entry a question, and changes nothing else. A rule of its
// own says which question that has to be.
pub fn is_reopening(was: Entry?, now: Entry?, actor: Actor) -> Bool {
  (first, second) = (was else return false, now else return false)
  actor.is_server()
    and (first.vouch is none and first.question is none and second.question is not none)
    and (second.contribution, second.vouch) == (first.contribution, first.vouch)
}

// All that an observer changes is what becomes of a waiting repayment.
pub fn observer_only_settles(was: Entry?, now: Entry?, actor: Actor) -> Bool {
  if actor.is_founder or is_reopening(was, now, actor) { return true }
  first = was else return false
  second = now else return false
  first.proposal is not none
    and second.proposal is none
    and (second.contribution, second.vouch, second.question)
      == (first.contribution, first.vouch, first.question)
}

// A vouch is made in person, by another founder, for an entry that was already there.
pub fn vouch_is_anothers(was: Entry?, now: Entry?, actor: Actor) -> Bool {
  second = now else return true
  if second.vouch is none or second.vouch == was?.vouch { return true }
  was is not none
    and second.vouch == Vouch { by: actor.id, at: actor.at }
    and actor.is_founder
    and actor.id != second.founder_id
}

pub fn change_loses_vouch(was: Entry?, now: Entry?) -> Bool {
  now?.vouch is none or now?.contribution == was?.contribution
}

// Points are only lost by their owner's hand, or by a vouch that's taken back in time.
pub fn vouch_stays(was: Entry?, now: Entry?, actor: Actor) -> Bool {
  first = was else return true
  vouch = first.vouch else return true
  now?.vouch == vouch
    or actor.id == first.founder_id
    or (actor.id == vouch.by and actor.at - vouch.at < time_to_take_back)
}

pub fn proposal_is_own(was: Entry?, now: Entry?, actor: Actor) -> Bool {
  proposal = now?.proposal else return true
  was?.proposal == proposal or (actor.is_founder and proposal.by == actor.id)
}

// A repayment is dated when it's recorded, and never again.
pub fn proposal_is_dated_in_range(was: Entry?, now: Entry?, actor: Actor) -> Bool {
  second = now else return true
  proposal = second.proposal else return true
  was?.proposal == proposal or second.contribution.last_day() <= proposal.payment.day <= actor.today
}

// The only change to an entry's repayments is that a second person confirms the one that's waiting.
pub fn repayment_is_agreed(was: Entry?, now: Entry?, actor: Actor) -> Bool {
  second = now else return true
  first = was else return second.repayments.is_empty()
  if second.repayments == first.repayments { return true }

  proposal = first.proposal else return false
  confirmed = Repayment {
    payment: proposal.payment,
    recorded_by: proposal.by,
    confirmed_by: actor.id,
    payout_id: proposal.payout_id,
  }

  second.repayments == first.repayments + [confirmed]
    and second.proposal is none
    and actor.id != proposal.by
    and (actor.id == first.founder_id or (proposal.by == first.founder_id and actor.is_founder))
}

// A waiting repayment is never swapped for another. It's confirmed or dropped, by whoever recorded
// it or by someone who could be its second person.
pub fn proposal_is_settled_by_a_party(was: Entry?, now: Entry?, actor: Actor) -> Bool {
  first = was else return true
  proposal = first.proposal else return true
  if now?.proposal == proposal { return true }
  now?.proposal is none
    and (actor.id == proposal.by
      or actor.id == first.founder_id
      or (proposal.by == first.founder_id and actor.is_founder))
}

// So what's confirmed is a repayment of the entry that it was recorded for.
pub fn entry_waits_with_proposal(was: Entry?, now: Entry?) -> Bool {
  first = was else return true
  first.proposal is none or (now?.contribution == first.contribution and now?.vouch == first.vouch)
}

pub fn repaid_entry_stays(was: Entry?, now: Entry?) -> Bool {
  first = was else return true
  first.repayments.is_empty()
    or (now?.contribution == first.contribution and now?.vouch == first.vouch)
}

// Asked of the entry whose receipt was attached, replaced or removed.
pub fn receipt_may_change(was: Entry?, now: Entry?, actor: Actor) -> Bool {
  actor.is_founder and was?.founder_id == actor.id and now?.vouch is none
}
