// The harm that the rules are there to prevent, from the side of a founder whose points are at
// stake. These are worded without the other rules, and count points by themselves, so that a slip
// there isn't repeated here. rules.stet runs them after the rules that they back up.
import time { Date }
import ../share/rates { Period }
import ./entry { Entry }

pub fn gives_self_no_points(was: Entry?, now: Entry?, user_id: Str) -> Bool {
  own_before = if was?.founder_id == user_id { points_in(was) } else { 0 }
  now?.founder_id != user_id or points_in(now) <= own_before
}

// Someone else's vouched entry keeps its points, unless you vouched for it less than a day ago, or
// you confirm a repayment that its founder recorded. That takes just what the repayment is worth.
pub fn takes_only_what_was_agreed(was: Entry?, now: Entry?, user_id: Str, at: Moment) -> Bool {
  first = was else return true
  vouch = first.vouch else return true
  if first.founder_id == user_id { return true }

  second = now else return false
  if second.founder_id != first.founder_id { return false }

  // Recording a repayment in their name would be agreeing to it for them.
  if second.proposal?.by == first.founder_id and second.proposal != first.proposal { return false }
  if vouch.by == user_id
      and at - vouch.at < 24h
      and first.repayments.is_empty()
      and second.vouch is none {
    return true
  }

  if second.repayments == first.repayments { return points_in(now) == points_in(was) }

  agreed = first.proposal else return false
  agreed.by == first.founder_id
    and second.proposal is none
    and points_in(now) == points_in(was) - agreed.payment.amount.units * first.rate.units
}

// Asked of each entry that changes with a payout. It's the paid person's, and it keeps its points
// unless the payout is being confirmed, when it loses just those that were at stake.
pub fn loses_only_its_stake(was: Entry?, now: Entry?, paid_id: Str, is_confirmed: Bool) -> Bool {
  lost = if is_confirmed { at_stake(was) - at_stake(now) } else { 0 }
  was?.founder_id == paid_id and points_in(now) == points_in(was) - lost
}

// The points that a waiting repayment would remove, in ten-thousandths.
pub fn at_stake(saved: Entry?) -> Int {
  found = saved else return 0
  waiting = found.proposal else return 0
  waiting.payment.amount.units * found.rate.units
}

// An entry keeps its own rate, but any edit prices it afresh. So its day's rate has to stay too.
// Only a clock that was set back leaves one after today.
pub fn costs_the_same(saved: Entry?, before: [Period], after: [Period], today: Date) -> Bool {
  logged = saved?.contribution else return true
  logged.day > today
    or rates.rate_on(after, logged.day, logged.kind)
      == rates.rate_on(before, logged.day, logged.kind)
}

// In ten-thousandths. `Entry.points` claims to give the same.
pub fn points_in(saved: Entry?) -> Int {
  claim result == units_in(saved)

  found = saved else return 0
  if found.vouch is none { return 0 }
  repaid = found.repayments.sum(repayment => repayment.payment.amount.units)
  (found.contribution.amount.units - repaid) * found.rate.units
}

// The same, for a claim about many entries, which can't call a function that might overflow.
pub spec fn units_in(saved: Entry?) -> Int {
  found = saved else return 0
  if found.vouch is none { return 0 }
  repaid = found.repayments.sum(repayment => repayment.payment.amount.units)
  (found.contribution.amount.units - repaid) * found.rate.units
}
