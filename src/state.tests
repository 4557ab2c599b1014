// These tests break each rule on purpose. The mutations never do, so nothing else would notice if
// one were weakened or removed.
import ../share/rates { garage }

table rank_of(user_id: Str) -> Int {
  "ada"  => Role.lead.rank()
  "olga" => Role.observer.rank()
  else   => Role.founder.rank()
}

// Returns the name of the rule that stops `user_id` from making this edit, or "" if none does.
fn broken_rule(before: State, user_id: Str, make_edit: fn(edit State)) -> Text {
  now = time.parse("2027-03-01T09:00:00Z") else panic("that's a time")
  var after = copy before, tx = saved_state.fake_tx(user_id, now, rank_of(user_id))
  make_edit(edit after)
  saved_state.run_rules(before, after, edit tx)
  if tx.broken_rule is some(rule) { "{rule.text()}" } else { "" }
}

test "only a lead can set someone else's name" {
  expect broken_rule(State {}, each("ada", "bo"), db => db.names.put("bo", "Bo")) == ""
  expect broken_rule(State {}, "cy", db => db.names.put("bo", "Bo"))
    == "only a lead can set someone else's name"
}

test "only a lead describes the company" {
  expect broken_rule(State {}, "ada", db => db.company.name = "Halo") == ""
  expect broken_rule(State {}, "bo", db => db.company.name = "Halo")
    == "only a lead describes the company"
}

test "only a lead sets the rates" {
  expect broken_rule(State {}, "ada", db => db.schedule = [garage()]) == ""
  expect broken_rule(State {}, "bo", db => db.schedule = [garage()]) == "only a lead sets the rates"
}
