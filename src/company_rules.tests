// Breaks each rule about the company and its rates on purpose.
import ../share/rates { Period, Schedule, date, garage, pilot, prototype, with_rates }
import ./entry { Entry }
import ./notice { Act }
import ./state { State }
import ./testing/helpers { put_in }
import ./testing/rule_breaking { broken_rule, holding, notice_rule, with_an_entry }
import ./testing/samples { bos_hours, described_as_halo, vouched_by }

// Returns the rule that stops the lead from adding or changing the last period, with an honest
// line.
fn schedule_rule(before: State, schedule: Schedule) -> Text {
  last = schedule.last() else panic("each test has a period")
  act: Act = if before.schedule.get(schedule.size - 1) is some(was) {
    :changed_period(was, last)
  } else {
    :added_period(last)
  }

  notice_rule(before, "ada", [act], db => db.schedule = schedule)
}

test "only a lead describes the company" {
  expect notice_rule(State {}, "ada", [described_as_halo()], db => db.company.name = "Halo") == ""
  expect broken_rule(State {}, "bo", db => db.company.name = "Halo")
    == "only a lead describes the company"
}

test "only a lead sets the rates" {
  expect schedule_rule(State {}, [garage()]) == ""
  expect broken_rule(State {}, "bo", db => db.schedule = [garage()]) == "only a lead sets the rates"
}

test "the rates up to today only change by a correction" {
  rule = "the rates up to today only change by a correction"
  expect schedule_rule(with_an_entry(), [garage(), prototype(), pilot("2027-03-02")]) == ""
  expect broken_rule(with_an_entry(), "ada", db => db.schedule = [
    garage(), prototype(), pilot("2027-03-01"),
  ]) == rule
  expect broken_rule(with_an_entry(), "ada", db => db.schedule = [garage()]) == rule

  corrected = with_rates(prototype(), 70, 3, 1.5)
  expect schedule_rule(with_an_entry(), [garage(), corrected]) == ""
  expect schedule_rule(
    with_an_entry(),
    each<Schedule>(
      [garage(), with_rates(prototype(), 70, 2, 1.5)],
      [garage(), Period { ..corrected, name: "Seed" }],
      [garage(), Period { ..corrected, starts: date("2027-01-02") }],
      [with_rates(garage(), 100, 5, 2), prototype()],
      [with_rates(garage(), 100, 5, 2), corrected],
      [corrected],
    ),
  ) == rule
}

test "no change of rates alters what a logged entry is worth" {
  logged = put_in(:hours, 10, each("2027-01-01", "2027-03-01"))
  db = holding(Entry { ..each(bos_hours(), vouched_by("cy")), contribution: logged, rate: 60 })
  expect schedule_rule(db, [garage(), with_rates(prototype(), 60, 4, 2)]) == ""
  expect schedule_rule(db, [garage(), with_rates(prototype(), 60.01, 3, 1.5)])
    == "no change of rates alters what a logged entry is worth"
}

test "the date never goes back, and amounts stay in their currency" {
  expect broken_rule(with_an_entry(), "ada", db => db.company.time_zone = "Pacific/Honolulu")
    == "the date never goes back"
  expect broken_rule(with_an_entry(), "ada", db => db.company.currency = :eur)
    == "amounts stay in their currency"
}
