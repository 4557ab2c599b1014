// What each rule about repayments asks of one change to one entry. `was` and `now` are as in
// entry_rules.stet.
import ./entry { Entry, Repayment }
import ./entry_rules { Actor }

pub fn proposal_is_own(was: Entry?, now: Entry?, actor: Actor) -> Bool {
  proposal = now?.proposal else return true
  was?.proposal == proposal or (actor.is_founder and proposal.by == actor.id)
}

// A repayment is dated when it's recorded, and never again.
pub fn proposal_is_dated_in_range(was: Entry?, now: Entry?, actor: Actor) -> Bool {
  second = now else return true
  proposal = second.proposal else return true
  was?.proposal == proposal or second.contribution.last_day() <= proposal.payment.day <= actor.today
}

// The only change to an entry's repayments is that a second person confirms the one that's waiting.
pub fn repayment_is_agreed(was: Entry?, now: Entry?, actor: Actor) -> Bool {
  second = now else return true
  first = was else return second.repayments.is_empty()
  if second.repayments == first.repayments { return true }

  proposal = first.proposal else return false
  confirmed = Repayment {
    payment: proposal.payment,
    recorded_by: proposal.by,
    confirmed_by: actor.id,
    payout_id: proposal.payout_id,
  }

  second.repayments == first.repayments + [confirmed]
    and second.proposal is none
    and actor.id != proposal.by
    and (actor.id == first.founder_id or (proposal.by == first.founder_id and actor.is_founder))
}

// A waiting repayment is never swapped for another. It's confirmed or dropped, by whoever recorded
// it or by someone who could be its second person.
pub fn proposal_is_settled_by_a_party(was: Entry?, now: Entry?, actor: Actor) -> Bool {
  first = was else return true
  proposal = first.proposal else return true
  if now?.proposal == proposal { return true }
  now?.proposal is none
    and (actor.id == proposal.by
      or actor.id == first.founder_id
      or (proposal.by == first.founder_id and actor.is_founder))
}

// So what's confirmed is a repayment of the entry that it was recorded for.
pub fn entry_waits_with_proposal(was: Entry?, now: Entry?) -> Bool {
  first = was else return true
  first.proposal is none or (now?.contribution == first.contribution and now?.vouch == first.vouch)
}

pub fn repaid_entry_stays(was: Entry?, now: Entry?) -> Bool {
  first = was else return true
  first.repayments.is_empty()
    or (now?.contribution == first.contribution and now?.vouch == first.vouch)
}
