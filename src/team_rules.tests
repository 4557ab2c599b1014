// Breaks each rule about the team on purpose.
import server/members
import ./entry { Entry }
import ./notice { AccountStep, Notice }
import ./state { State }
import ./testing/rule_breaking {
  broken_rule, entry_rule, first_broken, holding, notice_rule, tx_of, with_an_entry,
}
import ./testing/samples { account_act, bos_hours, this_morning }

test "only a lead can set someone else's name" {
  expect broken_rule(State {}, each("ada", "bo"), db => db.names.put("bo", "Bo")) == ""
  expect broken_rule(State {}, "cy", db => db.names.put("bo", "Bo"))
    == "only a lead can set someone else's name"
}

test "a new name hides no character, and reads like nobody else's" {
  var db = State {}
  db.names.put("bo", "Bo Li")
  renamed = account_act("bo", "BO LI", :renamed("Bo Li", "BO LI"))
  expect notice_rule(db, "bo", [renamed], after => after.names.put("bo", "BO LI")) == ""
  invited = account_act("cy", "Bo Lin", :invited(:founder))
  expect notice_rule(db, "cy", [invited], after => after.names.put("cy", "Bo Lin")) == ""
  expect broken_rule(db, "cy", after => after.names.put("cy", each("bo  li", "Cy\u{202e}")))
    == "a new name hides no character, and reads like nobody else's"
}

test "a lead who is disabled or demoted has no invitation left to accept" {
  var tx = tx_of("ada")
  id = members.add_account(edit tx, "di@example.com", members.no_password(), state.database).id
  rule = "a lead who is disabled or demoted has no invitation left to accept"
  (senders, step, expected) = each<(List<Text>, AccountStep, Str)>(
    (["cy", "bo"], :disabled, rule),
    (["bo"], :set_role(:lead, :founder), rule),
    (["bo"], :set_role(:lead, :observer), rule),
    (["bo"], :enabled, ""),
    (["bo", "cy"], :disabled, ""),
    ([], :disabled, ""),
  )
  var before = holding(none)
  for i, by in senders {
    act = account_act(id, "Di", :invited(:lead))
    before.notices.put("{i}", Notice { by, at: this_morning(), act })
  }

  var after = copy before
  after.add_account_notice(edit tx, "bo", step)
  expect first_broken(before, after, edit tx) == expected
}

test "everyone who has an entry has a name" {
  rule = "everyone who has an entry has a name"
  withdrawn = account_act("bo", "bo", :withdrew)
  expect notice_rule(holding(none), "ada", [withdrawn], db => db.names.remove("bo")) == ""
  expect notice_rule(with_an_entry(), "ada", [withdrawn], db => db.names.remove("bo")) == rule
  expect entry_rule("cy", none, Entry { ..bos_hours(), founder_id: "cy" }) == rule
}
