// Breaks each rule about an entry's history on purpose.
import ../share/company
import ../share/contribution { Payment }
import ./event { Deed }
import ./testing/helpers { put_in }
import ./testing/rule_breaking { broken_rule, history_rule, is_truthful, with_an_entry }
import ./testing/samples {
  bos_hours, four_hours, line_for, proposed_by, questioned_by, repaid, vouched_by,
}

data Step { by: Text, was: Entry?, now: Entry? }

// A fair change of each kind, apart from a receipt's.
fn fair_steps() -> List<Step> {
  edited = Entry { ..bos_hours(), contribution: put_in(:hours, 5, "2026-10-01") }
  [
    Step { by: "bo", was: none, now: bos_hours() },
    Step { by: "bo", was: vouched_by("cy"), now: edited },
    Step { by: "bo", was: bos_hours(), now: none },
    Step { by: "cy", was: bos_hours(), now: questioned_by("cy") },
    Step { by: "bo", was: questioned_by("cy"), now: bos_hours() },
    Step { by: "cy", was: questioned_by("ada"), now: vouched_by("cy") },
    Step { by: "cy", was: vouched_by("cy"), now: bos_hours() },
    Step { by: "ada", was: vouched_by("cy"), now: proposed_by("ada") },
    Step { by: "bo", was: proposed_by("ada"), now: repaid("ada", "bo") },
    Step { by: "bo", was: proposed_by("ada"), now: vouched_by("cy") },
  ]
}

test "each change to an entry adds to its history, which is never rewritten" {
  expect broken_rule(with_an_entry(), "bo", db => db.entries.remove("1"))
    == "each change to an entry adds to its history"
  expect broken_rule(with_an_entry(), "ada", db => db.history.remove(("1", "0")))
    == "the history is never rewritten"
}

test "a line of history names whoever made the change, and when" {
  for Step { by, was, now } in fair_steps() {
    line = line_for(by, was, now)
    expect history_rule(by, was, now, line) == ""
    for forged in [Event { ..line, by: "di" }, Event { ..line, at: line.at - 1s }] {
      expect history_rule(by, was, now, forged)
        == "a line of history names whoever made the change, and when"
    }
  }
}

test "a line of history says what was done" {
  rule = "a line of history says what was done"
  other_payment = Payment { ..four_hours(), amount: 1 }
  deeds = fair_steps().map(step => line_for(step.by, step.was, step.now).deed) + [
    Deed.attached,
    :detached,
    :reopened,
    :questioned("Why?"),
    :recorded(other_payment),
    :confirmed(other_payment),
    :dropped(other_payment),
  ]
  for Step { by, was, now } in fair_steps() {
    line = line_for(by, was, now)
    expect is_truthful(by, was, now, line)

    // An answer under any other name is stopped first by a rule about questions.
    is_answer = line.deed is :answered(_)
    stopped_by = if is_answer { "only an answer or a vouch closes a question" } else { rule }
    for deed in deeds.filter(other => other != line.deed) {
      expect history_rule(by, was, now, Event { ..line, deed }) == stopped_by
      expect not is_truthful(by, was, now, Event { ..line, deed })
    }

    expect history_rule(by, was, now, Event { ..line, payout_id: "p" }) == rule

    misquoted = Event { ..line, contribution: put_in(:hours, 2, "2026-10-01") }
    expect history_rule(by, was, now, misquoted) == rule
  }
}

test "a line of history says what currency its amounts are in" {
  for Step { by, was, now } in fair_steps() {
    for currency in [none, some(company.Currency.eur)] {
      expect history_rule(by, was, now, Event { ..line_for(by, was, now), currency })
        == "a line of history says what currency its amounts are in"
    }
  }
}
