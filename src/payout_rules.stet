// What the rules ask of one change to a payout. `was` is none for one that's being recorded, and
// `now` is none for one that's being dropped. Who may do each follows from the rules about its
// parts, in repayment_rules.stet.
import ./entry { Entry }
import ./entry_rules { Actor }
import ./payout { Part, Payout, PayoutStep }

// Whether the change is the actor's recording, confirming or dropping it, and nothing else.
pub fn is_a_step(was: Payout?, now: Payout?, actor: Actor) -> Bool {
  first = was else return now?.recorded_by == actor.id and now?.confirmed_by is none
  first.confirmed_by is none and (now is none or now == Payout { ..first, confirmed_by: actor.id })
}

// Whether a part's entry, in going from `was` to `now`, took the same step as its payout.
pub fn part_follows(
  step: PayoutStep,
  id: Str,
  payout: Payout,
  part: Part,
  was: Entry?,
  now: Entry?,
) -> Bool {
  (first, second) = (was else return false, now else return false)
  (free, held) = if step is :recorded { (first, second) } else { (second, first) }
  free.proposal is none
    and waits_for(held, id, payout, part)
    and (second.repayments != first.repayments) == (step is :confirmed)
}

// Whether just this part is waiting on the entry, and would remove the points that it says.
fn waits_for(saved: Entry, id: Str, payout: Payout, part: Part) -> Bool {
  saved.founder_id == payout.terms.founder_id
    and saved.contribution.kind == payout.terms.kind
    and saved.proposal is some(waiting)
    and (waiting.payment.amount, waiting.payment.day) == (part.amount, payout.terms.day)
    and waiting.by == payout.recorded_by
    and waiting.payout_id == id
    and part.points.units == part.amount.units * saved.rate.units
}
