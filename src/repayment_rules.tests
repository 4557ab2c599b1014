// Breaks each rule about repayments on purpose.
import ../share/contribution { Payment }
import ../share/rates { date }
import ./entry { Proposal }
import ./testing/helpers { put_in }
import ./testing/rule_breaking { entry_rule }
import ./testing/samples { bos_hours, four_hours, proposed_by, repaid, vouched_by }

test "a founder records a repayment in their own name" {
  rule = "a founder records a repayment in their own name"
  expect entry_rule("ada", vouched_by("cy"), proposed_by("ada")) == ""
  expect entry_rule("ada", vouched_by("cy"), proposed_by("bo")) == rule
  expect entry_rule("olga", vouched_by("cy"), proposed_by("olga")) == rule
}

test "a repayment is dated from the entry's last day to today" {
  (day, rule) = each(
    ("2026-10-04", "a repayment is dated from the entry's last day to today"),
    ("2026-10-05", ""),
    ("2027-03-01", ""),
    ("2027-03-02", "a repayment is dated from the entry's last day to today"),
    ("9999-12-31", "a repayment is dated from the entry's last day to today"),
  )
  var week = vouched_by("cy")
  week.contribution.until = date("2026-10-05")
  proposal = Proposal { payment: Payment { ..four_hours(), day: date(day) }, by: "ada" }
  expect entry_rule("ada", week, Entry { ..week, proposal }) == rule
}

test "a repayment takes two people, one of whom was paid" {
  rule = "a repayment takes two people, one of whom was paid"
  expect entry_rule("bo", proposed_by("ada"), repaid("ada", "bo")) == ""
  expect entry_rule("ada", proposed_by("bo"), repaid("bo", "ada")) == ""

  (first, second) = each(("ada", "ada"), ("bo", "bo"), ("ada", "cy"), ("bo", "olga"))
  expect entry_rule(second, proposed_by(first), repaid(first, second)) == rule
  expect entry_rule("bo", vouched_by("cy"), repaid("ada", "bo")) == rule
  expect entry_rule("bo", repaid("ada", "bo"), vouched_by("cy")) == rule
}

test "a waiting repayment is only confirmed or dropped, by one of its two sides" {
  rule = "a waiting repayment is only confirmed or dropped, by one of its two sides"
  expect entry_rule(each("ada", "bo"), proposed_by("ada"), vouched_by("cy")) == ""
  expect entry_rule(each("bo", "cy"), proposed_by("bo"), vouched_by("cy")) == ""
  expect entry_rule("olga", proposed_by("olga"), vouched_by("cy")) == ""

  expect entry_rule("cy", proposed_by("ada"), vouched_by("cy")) == rule
  expect entry_rule("olga", proposed_by(each("ada", "bo")), vouched_by("cy")) == rule
  expect entry_rule("ada", proposed_by("bo"), proposed_by("ada")) == rule
}

test "an entry doesn't change while a repayment is waiting" {
  rule = "an entry doesn't change while a repayment is waiting"
  edited = Entry { ..bos_hours(), contribution: put_in(:hours, 5, "2026-10-01") }
  expect entry_rule("bo", proposed_by("ada"), each<Entry?>(edited, bos_hours(), none)) == rule
  expect entry_rule("cy", proposed_by("bo"), bos_hours()) == rule
}

test "an entry with a repayment is never changed or deleted" {
  expect entry_rule("bo", repaid("ada", "bo"), none)
    == "an entry with a repayment is never changed or deleted"
}
