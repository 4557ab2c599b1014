// The periods and their rates, which everyone sees and the lead founder sets.
import calls { Edit, Seen }
import time { Date }
import server/backend { Now, Staff, User }
import ../share/rates { Period, Schedule }
import ./state { State }

export query list(_: User, db: State) -> List<Period> { db.schedule }

// allow(mass-assignment): the lead sets every field of a period.
export mutation add(_: Staff, edit db: State, now: Now, period: Period) {
  save(edit db, now, with_period(db.schedule, period))
}

// allow(mass-assignment): the lead sets every field of a period.
export mutation change(
  _: Staff,
  edit db: State,
  now: Now,
  starts: Date,
  change: Edit<Period>,
) -> Period {
  period = change.over(starting_on(db, starts))
  save(edit db, now, with_period(db.schedule.filter(other => other.starts != starts), period))
  period
}

// allow(mass-assignment): `seen` is only compared.
export mutation remove(_: Staff, edit db: State, now: Now, seen: Seen<Period>) {
  starts = seen.value.starts
  seen.check_unchanged(starting_on(db, starts))
  save(edit db, now, in_order(db.schedule.filter(other => other.starts != starts)))
}

// Until something has been logged, the lead can still write down the company's past periods.
fn save(edit db: State, now: Now, schedule: Schedule) {
  today = db.today(now)
  if db.has_entries() and rates.begun_by(schedule, today) != rates.begun_by(db.schedule, today) {
    fail calls.invalid(
      "Contributions have been logged, so the rates up to today are fixed. New rates can start tomorrow or later.",
      field: "starts",
    )
  }

  db.schedule = schedule
}

fn starting_on(db: State, day: Date) -> Period {
  db.schedule.first_where(period => period.starts == day)
    else fail calls.not_found("That period has been moved or removed.")
}

fn with_period(others: [Period], period: Period) -> Schedule {
  for other in others {
    if other.starts == period.starts {
      fail calls.invalid("{other.name} already starts on that day.", field: "starts")
    }

    if other.starts < period.starts { check_worth_less(period, other) }
    if other.starts > period.starts { check_worth_less(other, period) }
  }

  in_order(others + [copy period])
}

fn check_worth_less(later: Period, earlier: Period) {
  if later.rates.are_below(earlier.rates) { return }
  fail calls.invalid(
    "{earlier.name} comes before {later.name}, so it has to be worth more. None of its rates can be lower, and at least one has to be higher."
  )
}

fn in_order(periods: [Period]) -> Schedule {
  Schedule.of(periods.sorted_by(period => period.starts))
    else panic("each period was compared with the rest as it was added")
}
