// Breaks each rule about notices on purpose.
import server/members
import ../share/rates { Schedule, garage, prototype, with_rates }
import ./roles { Role }
import ./state { UserName }
import ./testing/rule_breaking { broken_rule, first_broken, holding, notice_rule, tx_of }
import ./testing/samples { account_act, company_named, described_as_halo, this_morning }

test "a change to the company's details adds its line" {
  acts = each<List<Act>>(
    [],
    [:described(company_named("Halo"), company.unnamed)],
    [:described(company.unnamed, company_named("Hal"))],
  )
  expect notice_rule(State {}, "ada", acts, db => db.company.name = "Halo")
    == "a change to the company's details adds its line"
}

test "a change to the periods adds its line" {
  cheaper = with_rates(prototype(), 1, 1, 1)
  (schedule, acts) = each<(Schedule, List<Act>)>(
    ([garage(), cheaper], []),
    ([garage(), cheaper], [:added_period(cheaper)]),
    ([garage(), cheaper], [:changed_period(cheaper, prototype())]),
    ([garage()], [:removed_period(garage())]),
    ([cheaper], [:changed_period(prototype(), cheaper)]),
  )
  expect notice_rule(holding(none), "ada", acts, db => db.schedule = schedule)
    == "a change to the periods adds its line"
}

test "a name that's added, changed or removed adds its line" {
  (id, name) = each<(Text, UserName?)>(("cy", "Cy"), ("bo", "Robert"), ("bo", none))
  acts = each<List<Act>>(
    [],
    [account_act("olga", "olga", :invited(:founder))],
    [account_act("bo", "Robert", :invited(:founder))],
    [account_act("bo", "Robert", :renamed("Bob", "Robert"))],
  )
  expect notice_rule(holding(none), "ada", acts, db => {
    if name is some(chosen) { db.names.put(id, chosen) } else { db.names.remove(id) }
  }) == "a name that's added, changed or removed adds its line"
}

test "a change of role adds its line" {
  var tx = tx_of("ada")
  id = members.add_account(edit tx, "cy@example.com", members.no_password(), state.database).id
  members.set_role(edit tx, id, Role.founder.rank(), members.allowed_by_app(), state.database)

  rule = "a change of role adds its line"
  (step, expected) = each<(AccountStep?, Str)>(
    (some(:set_role(:observer, :founder)), ""),
    (some(:set_role(:founder, :observer)), rule),
    (some(:enabled), rule),
    (none, rule),
  )
  before = holding(none)
  var after = copy before
  if step is some(told) { after.add_account_notice(edit tx, id, told) }
  expect first_broken(before, after, edit tx) == expected
}

test "the activity is never rewritten" {
  line = Notice { by: "ada", at: this_morning(), act: described_as_halo() }
  var db = State {}
  db.notices.put("1", line)
  rule = "the activity is never rewritten"
  expect broken_rule(db, "ada", after => after.notices.remove("1")) == rule
  expect broken_rule(db, "ada", after => after.notices.put("1", Notice { ..line, by: "bo" }))
    == rule
}

test "a line of the activity names whoever made the change, and when" {
  line = Notice { by: "ada", at: this_morning(), act: described_as_halo() }
  forged = each(
    Notice { ..line, by: "bo" },
    Notice { ..line, by: none },
    Notice { ..line, at: line.at - 1s },
  )
  expect broken_rule(State {}, "ada", db => {
    db.company.name = "Halo"
    db.notices.put("1", forged)
  }) == "a line of the activity names whoever made the change, and when"
}

test "a line of the activity tells of a change that was made" {
  made_up = each(
    described_as_halo(),
    :described(company.unnamed, company.unnamed),
    :added_period(garage()),
    :changed_period(garage(), garage()),
    :removed_period(garage()),
    account_act("bo", "bo", :withdrew),
    account_act("bo", "bo", :renamed("Robert", "bo")),
    account_act("bo", "bo", :added_as_lead),
    account_act("bo", "olga", :disabled),
  )
  expect notice_rule(holding(none), "ada", [made_up], _ => {})
    == "a line of the activity tells of a change that was made"
}
