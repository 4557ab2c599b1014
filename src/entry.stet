// An entry in the ledger, as it's saved, and the points that it earns.
import time { Date }
import ../share/contribution { Contribution, Payment, Points, Remark }
import ../share/preview
import ../share/rates { Hundredths, Kind, Rate }
import ./harm

pub data Vouch { by: Text, at: Moment }

// Whoever vouched has this long to take it back. Any longer, and they could hold someone's points
// over them in a quarrel.
pub const time_to_take_back = 24h

// What a founder wants to know before they'll vouch.
pub data Question { by: Text, text: Remark }

// A repayment that one person has recorded. It removes no points until another confirms it.
// `payout_id` is there if it's part of a payout.
pub data Proposal { payment: Payment, by: Text, payout_id: Text? = none }

pub data Repayment {
  payment: Payment,
  recorded_by: Text,
  confirmed_by: Text,
  payout_id: Text? = none,
}

// `rate` is that of the contribution's own period. `revision` goes up with every change, so that a
// decision from a screen that's out of date can be refused.
pub data Entry {
  founder_id: Text,
  contribution: Contribution,
  rate: Rate,
  vouch: Vouch? = none,
  question: Question? = none,
  repayments: List<Repayment> = [],
  proposal: Proposal? = none,
  revision: Int = 0,
}
  where total_of(repayments) + (proposal?.payment.amount else 0) <= contribution.amount
    and (vouch is not none or (repayments.is_empty() and proposal is none))

fn total_of(repayments: [Repayment]) -> Hundredths {
  claim result.units == repayments.sum(repayment => repayment.payment.amount.units)
  claim result >= 0

  repayments.sum(repayment => Hundredths.units(repayment.payment.amount.units))
}

// An entry as someone saw it when they made a decision about it.
pub data Version { id: Text, revision: Int }

pub type Status = waiting | questioned | vouched | partly_repaid | repaid

pub fn Entry.status(self) -> Status {
  if @vouch is none {
    return if @question is none { :waiting } else { :questioned }
  }

  if @repayments.is_empty() { :vouched } else if @left() > 0 { :partly_repaid } else { :repaid }
}

pub fn Entry.repaid(self) -> Hundredths {
  claim result.units == @repayments.sum(repayment => repayment.payment.amount.units)

  total_of(@repayments)
}

pub fn Entry.left(self) -> Hundredths {
  claim result.units == @contribution.amount.units - @repaid().units
    and 0 <= result <= @contribution.amount

  @contribution.amount - @repaid()
}

// What it first earns, once it's vouched for.
pub fn Entry.worth(self) -> Points {
  claim result.units == @contribution.amount.units * @rate.units

  contribution.points_for(@contribution.amount, @rate)
}

pub fn Entry.points_of(self, payment: Payment) -> Points {
  claim result.units == payment.amount.units * @rate.units

  // That's the same fraction of the points first earned as the payment is of what was put in.
  claim result.units * @contribution.amount.units == @worth().units * payment.amount.units

  contribution.points_for(payment.amount, @rate)
}

pub fn Entry.points(self) -> Points {
  claim result.units == harm.points_in(self)
  claim if @vouch is none { result == 0 }

  // The points that are gone are to those first earned as what's repaid is to what was put in.
  claim if @vouch is not none {
    (@worth().units - result.units) * @contribution.amount.units == @worth().units * @repaid().units
  }

  // Nobody ends up owing points, or gains any by being repaid.
  claim 0 <= result <= @worth()

  if @vouch is none { 0 } else { contribution.points_for(@left(), @rate) }
}

// The entry once the repayment that's waiting has been confirmed.
pub fn Entry.confirmed_by(self, user_id: Str) -> Entry {
  require @proposal is not none
  spec paid = @proposal?.payment.amount else never
  claim harm.points_in(result) == harm.points_in(self) - paid.units * @rate.units

  // It had a preview, and that showed just the points that now go.
  claim preview.of(paid, @contribution.amount, @left(), @rate)?.removed.units
    == harm.points_in(self) - harm.points_in(result)

  Proposal { payment, by, payout_id } = @proposal else never
  confirmed = Repayment { payment, recorded_by: by, confirmed_by: user_id, payout_id }
  Entry { ..self, repayments: @repayments + [confirmed], proposal: none }
}

// The part of an entry that goes into the split. It doesn't say what the entry was for.
pub data Tally {
  founder_id: Text,
  kind: Kind,
  points: Points,
  waiting: Points,
  movements: List<Movement>,
}

// Points that were earned on a day, or removed if they're negative.
pub data Movement { day: Date, points: Points }

pub spec fn units_by(movements: [Movement], day: Date) -> Int {
  movements.sum(movement => if movement.day <= day { movement.points.units } else { 0 })
}

// Its points at the end of a day, in ten-thousandths.
pub spec fn Entry.units_on(self, day: Date) -> Int {
  if @vouch is none {
    0
  } else {
    (@put_in_by(day) - repaid_by(@repayments, day)) * @rate.units
  }
}

spec fn Entry.put_in_by(self, day: Date) -> Int {
  if @contribution.last_day() <= day { @contribution.amount.units } else { 0 }
}

spec fn repaid_by(repayments: [Repayment], day: Date) -> Int {
  repayments.sum(paid => if paid.payment.day <= day { paid.payment.amount.units } else { 0 })
}

pub fn Entry.tally(self) -> Tally {
  claim result.founder_id == @founder_id and result.points == @points()
  claim result.kind == @contribution.kind
  claim result.waiting == if @vouch is none and @question is none { @worth() } else { 0 }

  // The chart has the right points on every day, and ends at the split's.
  claim every day: Date { units_by(result.movements, day) == @units_on(day) }
  claim result.movements.sum(movement => movement.points.units) == result.points.units

  Tally {
    founder_id: @founder_id,
    kind: @contribution.kind,
    points: @points(),
    waiting: if @status() is :waiting { @worth() } else { 0 },
    movements: @movements(),
  }
}

// Points are earned on the last day of the contribution, whenever it was vouched for.
fn Entry.movements(self) -> List<Movement> {
  if @vouch is none { return [] }
  var movements: List<Movement> = [Movement { day: @contribution.last_day(), points: @worth() }]
  for done, paid in @repayments {
    invariant every day: Date {
      units_by(movements, day)
        == (@put_in_by(day) - repaid_by(@repayments[..done], day)) * @rate.units
    }

    invariant movements.sum(movement => movement.points.units)
      == (
        @contribution.amount.units
          - @repayments[..done].sum(repayment => repayment.payment.amount.units)
      ) * @rate.units

    movements.push(Movement { day: paid.payment.day, points: -@points_of(paid.payment) })
  }

  movements
}
