// Breaks each rule about questions on purpose.
import ./event { Event }
import ./testing/helpers { put_in }
import ./testing/rule_breaking {
  broken_rule, entry_rule, force_entry, holding, is_truthful, the_server,
}
import ./testing/samples { bos_hours, line_for, questioned_by, vouched_by }

test "another founder asks one question at a time, and only the entry's founder or a vouch closes it" {
  rule =
    "another founder asks one question at a time, and only the entry's founder or a vouch closes it"
  expect entry_rule("bo", bos_hours(), questioned_by(each("bo", "cy"))) == rule
  expect entry_rule("ada", bos_hours(), questioned_by("cy")) == rule
  expect entry_rule("ada", questioned_by("cy"), each(bos_hours(), questioned_by("ada"))) == rule
  asked_late = Entry { ..vouched_by("cy"), question: questioned_by("ada").question }
  expect entry_rule("ada", vouched_by("cy"), asked_late) == rule
}

test "only an answer or a vouch closes a question" {
  asked = questioned_by("cy")
  expect loses_no_question(asked, bos_hours(), :answered("These."))
  expect loses_no_question(asked, vouched_by("ada"), :vouched)
  expect loses_no_question(asked, asked, :changed) and loses_no_question(asked, none, :deleted)
  expect not loses_no_question(asked, bos_hours(), each(Deed.changed, :attached, :detached))
  expect not loses_no_question(asked, questioned_by("ada"), :questioned("Which optics?"))
}

test "an edit leaves a question as it was" {
  asked = questioned_by("cy")
  edited = Entry { ..asked, contribution: put_in(:hours, 5, "2026-10-01") }
  expect entry_rule("bo", asked, edited) == ""
  closed = Entry { ..edited, question: none }
  expect entry_rule("bo", asked, closed) == "only an answer or a vouch closes a question"
  expect not is_truthful("bo", asked, closed, line_for("bo", asked, closed))
}

// Returns the rule that stops `user_id` from reopening `now`'s question, after Cy's deeds.
fn reopening_rule(user_id: Str, deeds: [Deed], now: Entry) -> Text {
  var before = holding(bos_hours())
  for deed in deeds {
    force_entry(edit before, bos_hours(), Event { ..line_for("cy", none, bos_hours()), deed })
  }

  line = Event { ..line_for(user_id, none, now), deed: :reopened }
  broken_rule(before, user_id, db => force_entry(edit db, now, line))
}

test "the server only reopens a question that had no answer or vouch" {
  (asked, now) = (Deed.questioned("Which optics?"), questioned_by("cy"))
  expect reopening_rule(the_server, [asked, :changed], now) == ""
  expect reopening_rule("cy", [asked, :changed], now) == "a line of history says what was done"

  rule = "the server only reopens a question that had no answer or vouch"
  expect reopening_rule(the_server, [asked, :changed], questioned_by("ada")) == rule
  deeds = each<List<Deed>>(
    [],
    [asked, :answered("These.")],
    [asked, :vouched, :changed],
    [:questioned("Why?")],
  )
  expect reopening_rule(the_server, deeds, now) == rule
}
