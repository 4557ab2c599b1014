// Finds the rate for a contribution, or says why it can't be logged.
import calls
import time { Date }
import ../share/contribution { Contribution }
import ../share/rates { Rate, Schedule }

pub fn rate_for(schedule: Schedule, today: Date, logged: Contribution) -> Rate {
  claim if succeeds { is_rate_for(schedule, today, logged, result) }
  claim succeeds == can_be_logged(schedule, today, logged)

  check_days(today, logged)
  period = rates.period_on(schedule, logged.day) else fail too_early(schedule)
  if rates.period_after(schedule, logged.day) is some(next) and next.starts <= logged.last_day() {
    fail calls.invalid(
      "{next.name} began on {next.starts}, with new rates. Log the days before that separately.",
      field: "until",
    )
  }

  period.rates.of_kind(logged.kind)
}

// Its days have come, and hold its hours. A period has begun by the first, and none begins after
// it.
pub spec fn can_be_logged(schedule: Schedule, today: Date, logged: Contribution) -> Bool {
  last = logged.until else logged.day
  logged.day <= last <= today
    and (logged.kind is not :hours
      or logged.amount.units <= 2_400 * (time.days_between(logged.day, last) + 1))
    and (any period in schedule { period.starts <= logged.day })
    and every period in schedule { period.starts <= logged.day or period.starts > last }
}

// Whether all of the contribution's days have come, are in one period, and have this rate.
pub fn is_rate_for(schedule: Schedule, today: Date, logged: Contribution, rate: Rate) -> Bool {
  // The rules call this too, so it's checked against the dates themselves.
  claim if result {
    logged.last_day() <= today and any period in schedule {
      period.starts <= logged.day
        and rate == period.rates.of_kind(logged.kind)
        and every other in schedule {
          other.starts <= period.starts or other.starts > logged.last_day()
        }
    }
  }

  period = rates.period_on(schedule, logged.day) else return false
  logged.last_day() <= today
    and rates.period_on(schedule, logged.last_day()) == period
    and rate == period.rates.of_kind(logged.kind)
}

fn check_days(today: Date, logged: Contribution) {
  not_yet = "That day hasn't come yet. Log it once it has."
  if logged.day > today { fail calls.invalid(not_yet, field: "day") }
  if logged.last_day() > today { fail calls.invalid(not_yet, field: "until") }
  if logged.until is some(until) and until < logged.day {
    fail calls.invalid("The last day can't come before the first.", field: "until")
  }

  most_hours = 24 * (time.days_between(logged.day, logged.last_day()) + 1)
  if logged.kind is :hours and logged.amount.units > 100 * most_hours {
    fail calls.invalid(
      "Those dates only have {most_hours} hours. If the work took longer, give a later last day.",
      field: "amount",
    )
  }
}

fn too_early(schedule: Schedule) -> calls.CallError {
  first = schedule.first() else return calls.invalid("The lead founder hasn't set any rates yet.")
  calls.invalid("There are no rates before {first.starts}, when {first.name} starts.", field: "day")
}
