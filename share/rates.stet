// How many points each kind of contribution earns, period by period.
import json { Json }
import time { Date }

pub type Kind = hours | spending | equipment

// A number with two decimals, such as an amount or a rate.
pub type Hundredths = Decimal(2)

// Points for an hour, or for one unit of the company's currency.
pub type Rate = Hundredths where 0 <= it <= 10_000, "Enter from 0 to 10,000 points."

pub data Rates { hours: Rate, spending: Rate, equipment: Rate }

pub Rates is Json

pub fn Rates.of_kind(self, kind: Kind) -> Rate {
  // The rules and the code both call this, so only this claim would notice two kinds being swapped.
  claim result == [@hours, @spending, @equipment][Int(kind)]

  match kind {
    :hours => @hours
    :spending => @spending
    :equipment => @equipment
  }
}

// Whether no kind earns more than it does at the `earlier` rates, and some kind earns less.
pub fn Rates.are_below(self, earlier: Rates) -> Bool {
  @hours <= earlier.hours
    and @spending <= earlier.spending
    and @equipment <= earlier.equipment
    and self != earlier
}

pub type PeriodName = Text
  where not it.is_blank() and it.char_count() <= 40, "Enter a name of up to 40 characters."

// A period lasts until the next one starts.
pub data Period { name: PeriodName, starts: Date, rates: Rates }

pub Period is Json

// The company's periods, from the earliest and riskiest on.
pub type Schedule = List<Period> where is_declining(it)

pub fn is_declining(periods: [Period]) -> Bool {
  claim result == every j in 0..periods.size {
    every i in 0..j { follows(periods[j], periods[i]) }
  }

  for j, later in periods {
    if not periods[..j].all(earlier => follows(later, earlier)) { return false }
  }

  true
}

fn follows(later: Period, earlier: Period) -> Bool {
  later.starts > earlier.starts and later.rates.are_below(earlier.rates)
}

pub fn begun_by(periods: [Period], day: Date) -> List<Period> {
  periods.filter(period => period.starts <= day)
}

// Returns none for a day before the first period.
pub fn period_on(periods: [Period], day: Date) -> Period? {
  periods.last_where(period => period.starts <= day)
}

pub fn period_after(periods: [Period], day: Date) -> Period? {
  periods.first_where(period => period.starts > day)
}

pub fn rate_on(periods: [Period], day: Date, kind: Kind) -> Rate? {
  period_on(periods, day)?.rates.of_kind(kind)
}

// Whether the two have the same periods, but for `was` in the first and `now` in the second.
pub fn differ_only_by(before: [Period], after: [Period], was: Period?, now: Period?) -> Bool {
  before.all(period => period == was or after.has(period))
    and after.all(period => period == now or before.has(period))
}

// Whether the only change is that today's period has higher rates.
pub fn is_correction(before: [Period], after: [Period], today: Date) -> Bool {
  was = period_on(before, today) else return false
  now = period_on(after, today) else return false
  (now.name, now.starts) == (was.name, was.starts)
    and was.rates.are_below(now.rates)
    and differ_only_by(before, after, was, now)
}

// A day's period is the one that started most recently.
pub proof fn period_is_the_latest_begun(schedule: Schedule, day: Date) {
  claim if period_on(schedule, day) is some(found) {
    schedule.has(found)
      and found.starts <= day
      and every period in schedule { period.starts <= found.starts or period.starts > day }
  } else {
    every period in schedule { period.starts > day }
  }
}

// Nobody would have earned more by waiting.
pub proof fn earlier_is_worth_no_less(schedule: Schedule, kind: Kind, early: Date, late: Date) {
  claim if early <= late and period_on(schedule, early) is some(first) {
    period_on(schedule, late) is some(second)
      and first.rates.of_kind(kind) >= second.rates.of_kind(kind)
  }
}

// Apart from a correction, the server only lets through a change that leaves the begun periods
// alone. So no day up to today gets different rates, even one that nobody has logged yet.
pub proof fn past_days_keep_their_rates(before: [Period], after: [Period], today: Date, day: Date) {
  claim if begun_by(before, today) == begun_by(after, today) and day <= today {
    period_on(before, day) == period_on(after, day)
  }
}

// If a period is swapped for one with the same first day, the new one has just the old one's days.
pub proof fn a_swap_reaches_its_own_days(
  before: Schedule,
  after: Schedule,
  was: Period,
  now: Period,
  day: Date,
) {
  require before.has(was), after.has(now), was.starts == now.starts
  require differ_only_by(before, after, was, now)
  claim period_on(after, day)
    == if period_on(before, day) == was { some(now) } else { period_on(before, day) }

  period_is_the_latest_begun(before, day)
  period_is_the_latest_begun(after, day)
}

// A correction doesn't reach a day whose period has ended.
pub proof fn ended_periods_keep_their_rates(
  before: Schedule,
  after: Schedule,
  today: Date,
  day: Date,
) {
  require is_correction(before, after, today)
  claim if any next in before { day < next.starts <= today } {
    period_on(before, day) == period_on(after, day)
  }
}
