pub fn date(text: Str) -> Date { Date.parse(text) else panic("{text} isn't a date") }

// Most of the tests' companies have these two periods. No two of their rates are the same.
pub fn garage() -> Period {
  Period {
    name: "Garage",
    starts: date("2026-09-01"),
    rates: Rates { hours: 100, spending: 4, equipment: 2 },
  }
}

pub fn prototype() -> Period {
  Period {
    name: "Prototype",
    starts: date("2027-01-01"),
    rates: Rates { hours: 60, spending: 3, equipment: 1.5 },
  }
}

// This is worth less than both, so it can follow them.
pub fn pilot(starts: Str) -> Period {
  Period {
    name: "Pilot",
    starts: date(starts),
    rates: Rates { hours: 40, spending: 2, equipment: 1 },
  }
}

pub fn with_rates(period: Period, hours: Rate, spending: Rate, equipment: Rate) -> Period {
  Period { ..period, rates: Rates { hours, spending, equipment } }
}

test "a period runs from its first day to the day before the next" {
  periods = [garage(), prototype()]
  expect period_on(periods, date("2026-08-31")) is none
  expect period_on(periods, date(each("2026-09-01", "2026-12-31"))) == garage()
  expect period_on(periods, date(each("2027-01-01", "9999-12-31"))) == prototype()
  expect period_after(periods, date("2026-12-31")) == prototype()
  expect period_after(periods, date("2027-01-01")) is none
}

test "each kind has its own rate" {
  expect Kind.all.map(kind => "{garage().rates.of_kind(kind)}") == ["100.00", "4.00", "2.00"]
}

test "a schedule is in order, and each period is worth less than the last" {
  expect is_declining([]) and is_declining([garage(), prototype()])
  expect not is_declining([prototype(), garage()])
  expect not is_declining([garage(), Period { ..prototype(), starts: garage().starts }])
  expect not is_declining([garage(), Period { ..prototype(), rates: garage().rates }])

  dearer_spending = Rates { hours: 1, spending: 4.01, equipment: 1 }
  expect not is_declining([garage(), Period { ..prototype(), rates: dearer_spending }])
}
