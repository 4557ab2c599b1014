// The periods and their rates, which everyone sees and the lead founder sets.
import calls { Edit, Seen }
import time { Date }
import server/backend { Now, Staff, Tx, User }
import ../share/rates { Kind, Period, Rate, Rates, Schedule }
import ./access
import ./state { State }

export query list(_: User, db: State) -> List<Period> { db.schedule }

// The kinds whose rate can be raised in the period that today falls in.
export query correctable(staff: Staff, db: State, now: Now) -> List<Kind> {
  current = rates.period_on(db.schedule, db.today(now)) else return []
  earlier = db.schedule.last_where(period => period.starts < current.starts)
  logged = kinds_logged_since(db, staff, current.starts)
  Kind.all.filter(kind => not logged.has(kind) and has_room(current.rates, kind, earlier?.rates))
}

// Whether the smallest raise leaves a rate in range, and its period worth less than the last.
fn has_room(current: Rates, kind: Kind, earlier: Rates?) -> Bool {
  higher = Rate.of(current.of_kind(kind) + 0.01) else return false
  raised = match kind {
    :hours => Rates { ..current, hours: higher }
    :spending => Rates { ..current, spending: higher }
    :equipment => Rates { ..current, equipment: higher }
  }

  raised.are_below(earlier else return true)
}

// allow(mass-assignment): the lead sets every field of a period.
export mutation add(_: Staff, edit db: State, edit tx: Tx, period: Period) {
  save(edit db, tx.now, with_period(db.schedule, period))
  db.add_notice(edit tx, :added_period(period))
}

// Once a period is fixed, the only change that's left is a correction.
// allow(mass-assignment): the lead sets every field of a period.
export mutation change(
  staff: Staff,
  edit db: State,
  edit tx: Tx,
  starts: Date,
  change: Edit<Period>,
) -> Period {
  saved = starting_on(db, starts)
  period = change.over(saved)
  if period == saved { return period }

  (today, others) = (db.today(tx.now), db.schedule.filter(other => other.starts != starts))
  if db.has_entries() and starts <= today {
    check_correction(db.schedule, today, kinds_logged_since(db, staff, starts), saved, period)
    db.schedule = with_period(others, period)
  } else {
    save(edit db, tx.now, with_period(others, period))
  }

  db.add_notice(edit tx, :changed_period(saved, period))
  period
}

// allow(mass-assignment): `seen` is only compared.
export mutation remove(_: Staff, edit db: State, edit tx: Tx, seen: Seen<Period>) {
  starts = seen.value.starts
  saved = starting_on(db, starts)
  seen.check_unchanged(saved)
  save(edit db, tx.now, in_order(db.schedule.filter(other => other.starts != starts)))
  db.add_notice(edit tx, :removed_period(saved))
}

// Until something has been logged, the lead can still write down the company's past periods.
fn save(edit db: State, now: Moment, schedule: Schedule) {
  today = db.today(now)
  if db.has_entries() and rates.begun_by(schedule, today) != rates.begun_by(db.schedule, today) {
    fail calls.invalid(
      "Contributions have been logged, so the rates up to today are fixed. New rates can start tomorrow or later.",
      field: "starts",
    )
  }

  db.schedule = schedule
}

// `logged` is the kinds that have an entry in the period.
fn check_correction(schedule: Schedule, today: Date, logged: [Kind], was: Period, now: Period) {
  claim succeeds
    == (rates.period_on(schedule, today) == was
      and (now.name, now.starts) == (was.name, was.starts)
      and every kind: Kind {
        now.rates.of_kind(kind) == was.rates.of_kind(kind)
          or (now.rates.of_kind(kind) > was.rates.of_kind(kind) and not logged.has(kind))
      })

  if rates.period_on(schedule, today) != was {
    fail calls.invalid("{was.name} has ended, so it can't be changed.")
  }

  if now.starts != was.starts {
    fail calls.invalid("{was.name} has begun, so its first day is fixed.", field: "starts")
  }

  if now.name != was.name {
    fail calls.invalid("{was.name} has begun, so its name is fixed.", field: "name")
  }

  for kind in Kind.all {
    if now.rates.of_kind(kind) < was.rates.of_kind(kind) {
      fail calls.invalid("{was.name} has begun, so its rate for {kind.name} can't be lowered.")
    }

    if now.rates.of_kind(kind) > was.rates.of_kind(kind) and logged.has(kind) {
      fail calls.invalid("{was.name} already has an entry for {kind.name}, so that rate is fixed.")
    }
  }
}

// No entry is for a day that hasn't come, so from its first day, these are the kinds in today's
// period.
fn kinds_logged_since(db: State, staff: Staff, day: Date) -> List<Kind> {
  entries = access.entries(db, User.of_staff(staff))
  Kind.all.filter(kind => entries.any(((_, saved)) => {
    saved.contribution.kind == kind and saved.contribution.last_day() >= day
  }))
}

fn starting_on(db: State, day: Date) -> Period {
  db.schedule.first_where(period => period.starts == day)
    else fail calls.not_found("That period has been moved or removed.")
}

fn with_period(others: [Period], period: Period) -> Schedule {
  for other in others {
    if other.starts == period.starts {
      fail calls.invalid("{other.name} already starts on that day.", field: "starts")
    }

    if other.starts < period.starts { check_worth_less(period, other) }
    if other.starts > period.starts { check_worth_less(other, period) }
  }

  in_order(others + [copy period])
}

fn check_worth_less(later: Period, earlier: Period) {
  if later.rates.are_below(earlier.rates) { return }
  fail calls.invalid(
    "{earlier.name} comes before {later.name}, so it has to be worth more. None of its rates can be lower, and at least one has to be higher."
  )
}

fn in_order(periods: [Period]) -> Schedule {
  Schedule.of(periods.sorted_by(period => period.starts))
    else panic("each period was compared with the rest as it was added")
}
