// The periods and their rates, which everyone sees and the lead founder sets.
import calls { Edit, Seen }
import time { Date }
import server/backend { Now, Staff, Tx, User }
import ../share/rates { Kind, Period, Rate, Rates, Schedule }
import ./access
import ./harm
import ./state { State }

export query list(_: User, db: State) -> List<Period> { db.schedule }

// The kinds whose rate can be raised in the period that today falls in.
export query correctable(staff: Staff, db: State, now: Now) -> List<Kind> {
  current = rates.period_on(db.schedule, db.today(now)) else return []
  earlier = db.schedule.last_where(period => period.starts < current.starts)
  logged = kinds_logged_since(db, staff, current.starts)
  Kind.all.filter(kind => not logged.has(kind) and has_room(current.rates, kind, earlier?.rates))
}

// Whether the smallest raise leaves a rate in range, and its period worth less than the last.
fn has_room(current: Rates, kind: Kind, earlier: Rates?) -> Bool {
  higher = Rate.of(current.of_kind(kind) + 0.01) else return false
  raised = match kind {
    :hours => Rates { ..current, hours: higher }
    :spending => Rates { ..current, spending: higher }
    :equipment => Rates { ..current, equipment: higher }
  }

  raised.are_below(earlier else return true)
}

// allow(mass-assignment): the lead sets every field of a period.
export mutation add(_: Staff, edit db: State, edit tx: Tx, period: Period) {
  save(edit db, tx.now, with_period(db.schedule, period))
  db.add_notice(edit tx, :added_period(period))
}

// Once a period is fixed, the only change that's left is a correction.
// allow(mass-assignment): the lead sets every field of a period.
export mutation change(
  staff: Staff,
  edit db: State,
  edit tx: Tx,
  starts: Date,
  change: Edit<Period>,
) -> Period {
  claim if succeeds { db.schedule.has(result) }

  saved = starting_on(db, starts)
  period = change.over(saved)
  if period == saved { return period }

  today = db.today(tx.now)
  if db.has_entries() and starts <= today {
    db.schedule =
      corrected(db.schedule, today, kinds_logged_since(db, staff, starts), saved, period)
  } else {
    save(edit db, tx.now, replaced(db.schedule, saved, period))
  }

  prove every (_, row) in db.entries.entries() {
    harm.costs_the_same(state.inside(row), old db.schedule, db.schedule, today)
  }

  db.add_notice(edit tx, :changed_period(saved, period))
  period
}

// allow(mass-assignment): `seen` is only compared.
export mutation remove(_: Staff, edit db: State, edit tx: Tx, seen: Seen<Period>) {
  starts = seen.value.starts
  saved = starting_on(db, starts)
  seen.check_unchanged(saved)
  save(edit db, tx.now, in_order(db.schedule.filter(other => other != saved)))
  db.add_notice(edit tx, :removed_period(saved))
}

// Until something has been logged, the lead can still write down the company's past periods.
fn save(edit db: State, now: Moment, schedule: Schedule) {
  claim if succeeds { identical(db, State { ..old db, schedule }) }
  claim if succeeds and old db.has_entries() {
    rates.begun_by(schedule, old db.today(now))
      == rates.begun_by(old db.schedule, old db.today(now))
  }

  claim if succeeds and old db.has_entries() {
    every day: Date {
      if day <= old db.today(now) {
        rates.period_on(schedule, day) == rates.period_on(old db.schedule, day)
      }
    }
  }

  today = db.today(now)
  if db.has_entries() and rates.begun_by(schedule, today) != rates.begun_by(db.schedule, today) {
    fail calls.invalid(
      "Contributions have been logged, so the rates up to today are fixed. New rates can start tomorrow or later.",
      field: "starts",
    )
  }

  db.schedule = schedule
}

// `logged` is the kinds that have an entry in the period.
fn corrected(
  schedule: Schedule,
  today: Date,
  logged: [Kind],
  was: Period,
  now: Period,
) -> Schedule {
  proved require schedule.has(was) and was != now
  claim if succeeds {
    rates.is_correction(schedule, result, today) and is_swap(schedule, result, was, now)
  }

  claim if succeeds {
    every day: Date {
      every kind: Kind {
        if day < was.starts or logged.has(kind) {
          rates.rate_on(result, day, kind) == rates.rate_on(schedule, day, kind)
        }
      }
    }
  }

  check_correction(schedule, today, logged, was, now)
  changed = replaced(schedule, was, now)
  prove every day: Date {
    rates.period_on(changed, day)
      == if rates.period_on(schedule, day) == was {
        some(now)
      } else {
        rates.period_on(schedule, day)
      }
  } by {
    rates.a_swap_reaches_its_own_days(schedule, changed, was, now, day)
  }

  changed
}

fn check_correction(schedule: Schedule, today: Date, logged: [Kind], was: Period, now: Period) {
  claim succeeds
    == (rates.period_on(schedule, today) == was
      and (now.name, now.starts) == (was.name, was.starts)
      and every kind: Kind {
        now.rates.of_kind(kind) == was.rates.of_kind(kind)
          or (now.rates.of_kind(kind) > was.rates.of_kind(kind) and not logged.has(kind))
      })

  if rates.period_on(schedule, today) != was {
    fail calls.invalid("{was.name} has ended, so it can't be changed.")
  }

  if now.starts != was.starts {
    fail calls.invalid("{was.name} has begun, so its first day is fixed.", field: "starts")
  }

  if now.name != was.name {
    fail calls.invalid("{was.name} has begun, so its name is fixed.", field: "name")
  }

  for kind in Kind.all {
    if now.rates.of_kind(kind) < was.rates.of_kind(kind) {
      fail calls.invalid("{was.name} has begun, so its rate for {kind.name} can't be lowered.")
    }

    if now.rates.of_kind(kind) > was.rates.of_kind(kind) and logged.has(kind) {
      fail calls.invalid("{was.name} already has an entry for {kind.name}, so that rate is fixed.")
    }
  }
}

// No entry is for a day that hasn't come, so from its first day, these are the kinds in today's
// period.
fn kinds_logged_since(db: State, staff: Staff, day: Date) -> List<Kind> {
  claim if succeeds {
    every row in db.entries.entries() {
      logged = state.inside(row.1).contribution
      if logged.last_day() >= day { result.has(logged.kind) }
    }
  }

  // Only a founder sees every entry.
  user = User.of_staff(staff)
  access.check_is_founder(user)
  entries = access.entries(db, user)
  Kind.all.filter(kind => entries.any(((_, saved)) => {
    saved.contribution.kind == kind and saved.contribution.last_day() >= day
  }))
}

fn starting_on(db: State, day: Date) -> Period {
  db.schedule.first_where(period => period.starts == day)
    else fail calls.not_found("That period has been moved or removed.")
}

spec fn is_swap(before: [Period], after: [Period], was: Period, now: Period) -> Bool {
  rates.differ_only_by(before, after, was, now)
    and after.has(now)
    and not after.has(was)
    and not before.has(now)
}

fn replaced(schedule: Schedule, was: Period, now: Period) -> Schedule {
  proved require was != now
  claim if succeeds { is_swap(schedule, result, was, now) }

  with_period(schedule.filter(other => other != was), now)
}

fn with_period(others: [Period], period: Period) -> Schedule {
  claim if succeeds {
    rates.differ_only_by(others, result, none, period)
      and result.has(period)
      and not others.has(period)
  }

  for other in others {
    if other.starts == period.starts {
      fail calls.invalid("{other.name} already starts on that day.", field: "starts")
    }

    if other.starts < period.starts { check_worth_less(period, other) }
    if other.starts > period.starts { check_worth_less(other, period) }
  }

  in_order(others + [copy period])
}

fn check_worth_less(later: Period, earlier: Period) {
  if later.rates.are_below(earlier.rates) { return }
  fail calls.invalid(
    "{earlier.name} comes before {later.name}, so it has to be worth more. None of its rates can be lower, and at least one has to be higher."
  )
}

fn in_order(periods: [Period]) -> Schedule {
  claim every period: Period { result.has(period) == periods.has(period) }

  Schedule.of(periods.sorted_by(period => period.starts))
    else panic("each period was compared with the rest as it was added")
}
