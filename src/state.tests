// These tests break each rule on purpose. The mutations never do, so nothing else would notice if
// one were weakened or removed.
import server/attachments
import ../share/contribution { Payment }
import ../share/rates { Period, date, garage, pilot, prototype, with_rates }
import ./entry { Proposal, Repayment, Vouch }
import ./testing/helpers { put_in }

// The user id of a change that the server makes by itself.
pub const the_server = ""

table rank_of(user_id: Str) -> Int {
  "ada"                      => Role.lead.rank()
  "olga" or state.the_server => Role.observer.rank()
  else                       => Role.founder.rank()
}

pub fn this_morning() -> Moment { date("2027-03-01").start_of_day() + 9h }

// Returns the name of the rule that stops `user_id` from making this edit, or "" if none does.
fn broken_rule(before: State, user_id: Str, make_edit: fn(edit State)) -> Text {
  var after = copy before, tx = saved_state.fake_tx(user_id, this_morning(), rank_of(user_id))
  make_edit(edit after)
  saved_state.run_rules(before, after, edit tx)
  if tx.broken_rule is some(rule) { "{rule.text()}" } else { "" }
}

// The same, for an edit that also adds these lines to the activity.
pub fn notice_rule(before: State, user_id: Str, acts: [Act], make_edit: fn(edit State)) -> Text {
  broken_rule(before, user_id, db => {
    make_edit(edit db)
    for i, act in acts {
      db.notices.put("{i}", Notice { by: user_id, at: this_morning(), act })
    }
  })
}

test "only a lead can set someone else's name" {
  expect broken_rule(State {}, each("ada", "bo"), db => db.names.put("bo", "Bo")) == ""
  expect broken_rule(State {}, "cy", db => db.names.put("bo", "Bo"))
    == "only a lead can set someone else's name"
}

test "a new name hides no character, and reads like nobody else's" {
  var db = State {}
  db.names.put("bo", "Bo Li")
  renamed = account_act("bo", "BO LI", :renamed("Bo Li", "BO LI"))
  expect notice_rule(db, "bo", [renamed], after => after.names.put("bo", "BO LI")) == ""
  invited = account_act("cy", "Bo Lin", :invited(:founder))
  expect notice_rule(db, "cy", [invited], after => after.names.put("cy", "Bo Lin")) == ""
  expect broken_rule(db, "cy", after => after.names.put("cy", each("bo  li", "Cy\u{202e}")))
    == "a new name hides no character, and reads like nobody else's"
}

test "only a lead describes the company" {
  expect notice_rule(State {}, "ada", [described_as_halo()], db => db.company.name = "Halo") == ""
  expect broken_rule(State {}, "bo", db => db.company.name = "Halo")
    == "only a lead describes the company"
}

test "only a lead sets the rates" {
  expect schedule_rule(State {}, [garage()]) == ""
  expect broken_rule(State {}, "bo", db => db.schedule = [garage()]) == "only a lead sets the rates"
}

// Bo has logged ten hours in the garage.
pub fn bos_hours() -> Entry {
  Entry { founder_id: "bo", contribution: put_in(:hours, 10, "2026-10-01"), rate: 100 }
}

// Returns the rule that stops `user_id` from changing an entry from `was` to `now`, or "".
fn entry_rule(user_id: Str, was: Entry?, now: Entry?) -> Text {
  line_rule(user_id, was, now, line_for(user_id, was, now))
}

// The same, for a change that adds this line to the history.
fn line_rule(user_id: Str, was: Entry?, now: Entry?, line: Event) -> Text {
  broken_rule(holding(was), user_id, db => force(edit db, now, line))
}

pub fn holding(entry: Entry?) -> State {
  var db = State { schedule: [garage(), prototype()] }
  for id in ["bo", "olga"] { db.names.put(id, id) }
  if entry is not none { force(edit db, entry, line_for("bo", none, entry)) }
  db
}

// Saves or deletes the entry "1", with none of the mutations' checks.
fn force(edit db: State, entry: Entry?, line: Event) {
  owner: Text = entry?.founder_id else "bo"
  if entry is some(saved) {
    db.entries.put("1", Private(owner, Entry { ..saved, revision: db.history.size() }))
  } else {
    db.entries.remove("1")
  }

  db.history.put(("1", "{db.history.size()}"), Private(owner, line))
}

// The line that an honest mutation would write.
pub fn line_for(by: Str, was: Entry?, now: Entry?) -> Event {
  contribution = (now else was else bos_hours()).contribution
  Event { by, at: this_morning(), deed: deed_between(was, now), contribution, currency: :usd }
}

// Asks the rule that a line says what was done, for a change that an earlier rule stops first.
pub fn is_truthful(by: Str, was: Entry?, now: Entry?, line: Event) -> Bool {
  actor = Actor { id: by, is_founder: true, at: this_morning(), today: date("2027-03-01") }
  change = history_rules.Change { was, now, had_receipt: false, has_receipt: false }
  history_rules.tells_of(line, change, actor)
}

fn deed_between(was: Entry?, now: Entry?) -> Deed {
  first = was else return :logged
  second = now else return :deleted
  if first.contribution != second.contribution { return :changed }
  if first.vouch != second.vouch {
    return if second.vouch is none { :took_back } else { :vouched }
  }

  if second.proposal is some(proposal) { return :recorded(proposal.payment) }
  if first.proposal is some(Proposal { payment, .. }) {
    return if first.repayments == second.repayments {
      :dropped(payment)
    } else {
      :confirmed(payment)
    }
  }

  if second.question is some(question) { :questioned(question.text) } else { :answered("Yes.") }
}

test "only its founder logs, edits or deletes an entry" {
  (was, now) = each<(Entry?, Entry?)>(
    (none, some(bos_hours())),
    (
      some(bos_hours()),
      some(Entry { ..bos_hours(), contribution: put_in(:hours, 1, "2026-10-01") }),
    ),
    (some(bos_hours()), none),
  )
  expect entry_rule("bo", was, now) == ""
  expect entry_rule(each("ada", "cy"), was, now)
    == "only its founder logs, edits or deletes an entry"
}

test "an entry can't be given away, or logged by an observer" {
  rule = "only its founder logs, edits or deletes an entry"
  expect entry_rule(each("bo", "cy"), bos_hours(), Entry { ..bos_hours(), founder_id: "cy" })
    == rule
  expect entry_rule("olga", none, Entry { ..bos_hours(), founder_id: "olga" }) == rule
}

test "an entry has the rate of its own period" {
  var wrong = bos_hours()
  match each(0..4) {
    0 => wrong.rate = 60
    1 => wrong.contribution.day = date("2027-01-01")
    2 => wrong.contribution.until = date("2027-01-01")
    else => wrong = Entry { ..wrong, contribution: put_in(:hours, 1, "2027-03-02"), rate: 60 }
  }

  expect entry_rule("bo", each<Entry?>(none, some(bos_hours())), wrong)
    == "an entry has the rate of its own period"
}

test "an entry has at most 24 hours for each of its days" {
  rule = "an entry has at most 24 hours for each of its days"
  var logged = bos_hours()
  logged.contribution.until = date("2026-10-02")
  logged.contribution.amount = 48
  expect entry_rule("bo", none, logged) == ""
  if each(false, true) {
    logged.contribution.amount = 48.01
  } else {
    logged.contribution.until = date("2026-09-30")
  }

  expect entry_rule("bo", each<Entry?>(none, bos_hours()), logged) == rule
}

fn with_an_entry() -> State { holding(bos_hours()) }

test "the rates up to today only change by a correction" {
  rule = "the rates up to today only change by a correction"
  expect schedule_rule(with_an_entry(), [garage(), prototype(), pilot("2027-03-02")]) == ""
  expect broken_rule(with_an_entry(), "ada", db => db.schedule = [
    garage(), prototype(), pilot("2027-03-01"),
  ]) == rule
  expect broken_rule(with_an_entry(), "ada", db => db.schedule = [garage()]) == rule

  corrected = with_rates(prototype(), 70, 3, 1.5)
  expect schedule_rule(with_an_entry(), [garage(), corrected]) == ""
  expect schedule_rule(
    with_an_entry(),
    each<Schedule>(
      [garage(), with_rates(prototype(), 70, 2, 1.5)],
      [garage(), Period { ..corrected, name: "Seed" }],
      [garage(), Period { ..corrected, starts: date("2027-01-02") }],
      [with_rates(garage(), 100, 5, 2), prototype()],
      [with_rates(garage(), 100, 5, 2), corrected],
      [corrected],
    ),
  ) == rule
}

// Returns the rule that stops the lead from adding or changing the last period, with an honest
// line.
fn schedule_rule(before: State, schedule: Schedule) -> Text {
  last = schedule.last() else panic("each test has a period")
  act: Act = if before.schedule.get(schedule.size - 1) is some(was) {
    :changed_period(was, last)
  } else {
    :added_period(last)
  }

  notice_rule(before, "ada", [act], db => db.schedule = schedule)
}

test "no change of rates alters what a logged entry is worth" {
  logged = put_in(:hours, 10, each("2027-01-01", "2027-03-01"))
  db = holding(Entry { ..each(bos_hours(), vouched_by("cy")), contribution: logged, rate: 60 })
  expect schedule_rule(db, [garage(), with_rates(prototype(), 60, 4, 2)]) == ""
  expect schedule_rule(db, [garage(), with_rates(prototype(), 60.01, 3, 1.5)])
    == "no change of rates alters what a logged entry is worth"
}

test "the date never goes back, and amounts stay in their currency" {
  expect broken_rule(with_an_entry(), "ada", db => db.company.time_zone = "Pacific/Honolulu")
    == "the date never goes back"
  expect broken_rule(with_an_entry(), "ada", db => db.company.currency = :eur)
    == "amounts stay in their currency"
}

pub fn vouched_by(by: Str, ago: Duration = 0s) -> Entry {
  Entry { ..bos_hours(), vouch: Vouch { by, at: this_morning() - ago } }
}

test "only another founder vouches for an entry" {
  rule = "only another founder vouches for an entry"
  expect entry_rule("cy", bos_hours(), vouched_by("cy")) == ""
  expect entry_rule("bo", each<Entry?>(none, bos_hours()), vouched_by(each("bo", "cy"))) == rule
  expect entry_rule("olga", bos_hours(), vouched_by("olga")) == rule
  expect entry_rule("cy", bos_hours(), vouched_by("cy", ago: -48h)) == rule
}

test "changing an entry takes its vouch away" {
  var padded = vouched_by("cy")
  padded.contribution.amount = 20
  expect entry_rule("bo", vouched_by("cy"), padded) == "changing an entry takes its vouch away"
  expect entry_rule("bo", vouched_by("cy"), Entry { ..padded, vouch: none }) == ""
}

test "after a day, only an entry's founder can undo its vouch" {
  rule = "after a day, only an entry's founder can undo its vouch"
  expect entry_rule("cy", vouched_by("cy", ago: 23h), bos_hours()) == ""
  expect entry_rule("cy", vouched_by("cy", ago: 24h), bos_hours()) == rule
  expect entry_rule("ada", vouched_by("cy"), each(bos_hours(), vouched_by("ada"))) == rule
}

pub fn four_hours() -> Payment { Payment { amount: 4, day: date("2027-03-01") } }

pub fn proposed_by(by: Str) -> Entry {
  Entry { ..vouched_by("cy"), proposal: Proposal { payment: four_hours(), by } }
}

pub fn repaid(recorded_by: Str, confirmed_by: Str) -> Entry {
  Entry {
    ..vouched_by("cy"),
    repayments: [Repayment { payment: four_hours(), recorded_by, confirmed_by }],
  }
}

test "another founder asks one question at a time, and only the entry's founder or a vouch closes it" {
  rule =
    "another founder asks one question at a time, and only the entry's founder or a vouch closes it"
  expect entry_rule("bo", bos_hours(), questioned_by(each("bo", "cy"))) == rule
  expect entry_rule("ada", bos_hours(), questioned_by("cy")) == rule
  expect entry_rule("ada", questioned_by("cy"), each(bos_hours(), questioned_by("ada"))) == rule
  asked_late = Entry { ..vouched_by("cy"), question: questioned_by("ada").question }
  expect entry_rule("ada", vouched_by("cy"), asked_late) == rule
}

test "an edit leaves a question as it was" {
  edited = Entry { ..questioned_by("cy"), contribution: put_in(:hours, 5, "2026-10-01") }
  expect entry_rule("bo", questioned_by("cy"), edited) == ""
  closed = Entry { ..edited, question: none }
  expect entry_rule("bo", questioned_by("cy"), closed)
    == "only an answer or a vouch closes a question"
  expect not is_truthful(
    "bo",
    questioned_by("cy"),
    closed,
    line_for("bo", questioned_by("cy"), closed),
  )
}

// Returns the rule that stops `user_id` from reopening `now`'s question, after Cy's deeds.
fn reopening_rule(user_id: Str, deeds: [Deed], now: Entry) -> Text {
  var before = holding(bos_hours())
  for deed in deeds {
    force(edit before, bos_hours(), Event { ..line_for("cy", none, bos_hours()), deed })
  }

  line = Event { ..line_for(user_id, none, now), deed: :reopened }
  broken_rule(before, user_id, db => force(edit db, now, line))
}

test "the server only reopens a question that had no answer or vouch" {
  (asked, now) = (Deed.questioned("Which optics?"), questioned_by("cy"))
  expect reopening_rule(the_server, [asked, :changed], now) == ""
  expect reopening_rule("cy", [asked, :changed], now) == "a line of history says what was done"

  rule = "the server only reopens a question that had no answer or vouch"
  expect reopening_rule(the_server, [asked, :changed], questioned_by("ada")) == rule
  deeds = each<List<Deed>>(
    [],
    [asked, :answered("These.")],
    [asked, :vouched, :changed],
    [:questioned("Why?")],
  )
  expect reopening_rule(the_server, deeds, now) == rule
}

test "an observer only settles a waiting repayment" {
  rule = "an observer only settles a waiting repayment"
  expect entry_rule("olga", bos_hours(), questioned_by("olga")) == rule
  expect entry_rule("olga", vouched_by("olga"), bos_hours()) == rule

  (was, now, expected) = each(
    (proposed_by("ada"), repaid("ada", "olga"), ""),
    (proposed_by("ada"), vouched_by("cy"), ""),
    (questioned_by("cy"), bos_hours(), rule),
    (vouched_by("cy"), bos_hours(), rule),
  )
  expect entry_rule(
    "olga",
    Entry { ..was, founder_id: "olga" },
    Entry { ..now, founder_id: "olga" },
  ) == expected
}

test "a founder records a repayment in their own name" {
  rule = "a founder records a repayment in their own name"
  expect entry_rule("ada", vouched_by("cy"), proposed_by("ada")) == ""
  expect entry_rule("ada", vouched_by("cy"), proposed_by("bo")) == rule
  expect entry_rule("olga", vouched_by("cy"), proposed_by("olga")) == rule
}

test "a repayment is dated from the entry's last day to today" {
  (day, rule) = each(
    ("2026-10-04", "a repayment is dated from the entry's last day to today"),
    ("2026-10-05", ""),
    ("2027-03-01", ""),
    ("2027-03-02", "a repayment is dated from the entry's last day to today"),
    ("9999-12-31", "a repayment is dated from the entry's last day to today"),
  )
  var week = vouched_by("cy")
  week.contribution.until = date("2026-10-05")
  proposal = Proposal { payment: Payment { ..four_hours(), day: date(day) }, by: "ada" }
  expect entry_rule("ada", week, Entry { ..week, proposal }) == rule
}

test "a waiting repayment is only confirmed or dropped, by one of its two sides" {
  rule = "a waiting repayment is only confirmed or dropped, by one of its two sides"
  expect entry_rule(each("ada", "bo"), proposed_by("ada"), vouched_by("cy")) == ""
  expect entry_rule(each("bo", "cy"), proposed_by("bo"), vouched_by("cy")) == ""
  expect entry_rule("olga", proposed_by("olga"), vouched_by("cy")) == ""

  expect entry_rule("cy", proposed_by("ada"), vouched_by("cy")) == rule
  expect entry_rule("olga", proposed_by(each("ada", "bo")), vouched_by("cy")) == rule
  expect entry_rule("ada", proposed_by("bo"), proposed_by("ada")) == rule
}

test "an entry doesn't change while a repayment is waiting" {
  rule = "an entry doesn't change while a repayment is waiting"
  edited = Entry { ..bos_hours(), contribution: put_in(:hours, 5, "2026-10-01") }
  expect entry_rule("bo", proposed_by("ada"), each<Entry?>(edited, bos_hours(), none)) == rule
  expect entry_rule("cy", proposed_by("bo"), bos_hours()) == rule
}

test "a repayment takes two people, one of whom was paid" {
  rule = "a repayment takes two people, one of whom was paid"
  expect entry_rule("bo", proposed_by("ada"), repaid("ada", "bo")) == ""
  expect entry_rule("ada", proposed_by("bo"), repaid("bo", "ada")) == ""

  (first, second) = each(("ada", "ada"), ("bo", "bo"), ("ada", "cy"), ("bo", "olga"))
  expect entry_rule(second, proposed_by(first), repaid(first, second)) == rule
  expect entry_rule("bo", vouched_by("cy"), repaid("ada", "bo")) == rule
  expect entry_rule("bo", repaid("ada", "bo"), vouched_by("cy")) == rule
}

test "an entry with a repayment is never changed or deleted" {
  expect entry_rule("bo", repaid("ada", "bo"), none)
    == "an entry with a repayment is never changed or deleted"
}

test "each change to an entry adds to its history, which is never rewritten" {
  expect broken_rule(with_an_entry(), "bo", db => db.entries.remove("1"))
    == "each change to an entry adds to its history"
  expect broken_rule(with_an_entry(), "ada", db => db.history.remove(("1", "0")))
    == "the history is never rewritten"
}

pub fn questioned_by(by: Str) -> Entry {
  Entry { ..bos_hours(), question: Question { by, text: "Which optics?" } }
}

data Step { by: Text, was: Entry?, now: Entry? }

// A fair change of each kind, apart from a receipt's.
fn fair_steps() -> List<Step> {
  edited = Entry { ..bos_hours(), contribution: put_in(:hours, 5, "2026-10-01") }
  [
    Step { by: "bo", was: none, now: bos_hours() },
    Step { by: "bo", was: vouched_by("cy"), now: edited },
    Step { by: "bo", was: bos_hours(), now: none },
    Step { by: "cy", was: bos_hours(), now: questioned_by("cy") },
    Step { by: "bo", was: questioned_by("cy"), now: bos_hours() },
    Step { by: "cy", was: questioned_by("ada"), now: vouched_by("cy") },
    Step { by: "cy", was: vouched_by("cy"), now: bos_hours() },
    Step { by: "ada", was: vouched_by("cy"), now: proposed_by("ada") },
    Step { by: "bo", was: proposed_by("ada"), now: repaid("ada", "bo") },
    Step { by: "bo", was: proposed_by("ada"), now: vouched_by("cy") },
  ]
}

test "a line of history names whoever made the change, and when" {
  for Step { by, was, now } in fair_steps() {
    line = line_for(by, was, now)
    expect line_rule(by, was, now, line) == ""
    for forged in [Event { ..line, by: "di" }, Event { ..line, at: line.at - 1s }] {
      expect line_rule(by, was, now, forged)
        == "a line of history names whoever made the change, and when"
    }
  }
}

test "a line of history says what was done" {
  rule = "a line of history says what was done"
  other_payment = Payment { ..four_hours(), amount: 1 }
  deeds = fair_steps().map(step => deed_between(step.was, step.now)) + [
    Deed.attached,
    :detached,
    :reopened,
    :questioned("Why?"),
    :recorded(other_payment),
    :confirmed(other_payment),
    :dropped(other_payment),
  ]
  for Step { by, was, now } in fair_steps() {
    line = line_for(by, was, now)
    expect is_truthful(by, was, now, line)
    for deed in deeds.filter(other => other != line.deed) {
      expect not is_truthful(by, was, now, Event { ..line, deed })
      expect line_rule(by, was, now, Event { ..line, deed })
        == if line.deed is :answered(_) {
          "only an answer or a vouch closes a question"
        } else {
          rule
        }
    }

    expect line_rule(by, was, now, Event { ..line, payout_id: "p" }) == rule

    misquoted = Event { ..line, contribution: put_in(:hours, 2, "2026-10-01") }
    expect line_rule(by, was, now, misquoted) == rule
  }
}

test "a line of history says what currency its amounts are in" {
  for Step { by, was, now } in fair_steps() {
    for currency in [none, some(company.Currency.eur)] {
      expect line_rule(by, was, now, Event { ..line_for(by, was, now), currency })
        == "a line of history says what currency its amounts are in"
    }
  }
}

fn receipt_of(owner: Str) -> Private<SavedFile> {
  file = attachments.fake_file("%PDF-1.4")
  Private(owner, SavedFile { file, name: "invoice.pdf", media_type: "application/pdf" })
}

// Returns the rule that stops `user_id` from attaching a receipt to this entry, or removing it.
fn receipt_rule(user_id: Str, entry: Entry, deed: Deed) -> Text {
  var before = holding(entry)
  if deed is :detached { before.receipts.put("1", receipt_of(entry.founder_id)) }
  broken_rule(before, user_id, db => {
    if deed is :detached {
      db.receipts.remove("1")
    } else {
      db.receipts.put("1", receipt_of(entry.founder_id))
    }

    force(edit db, entry, Event { ..line_for(user_id, entry, entry), deed })
  })
}

test "only its founder changes an entry's receipt, and not under a vouch" {
  rule = "only its founder changes an entry's receipt, and not under a vouch"
  deed = each(Deed.attached, :detached)
  expect receipt_rule("bo", bos_hours(), deed) == ""
  expect receipt_rule("ada", bos_hours(), deed) == rule
  expect receipt_rule("bo", vouched_by("cy"), deed) == rule
  expect receipt_rule("olga", Entry { ..bos_hours(), founder_id: "olga" }, deed) == rule
}

test "each change to an entry or its receipt makes a new revision" {
  rule = "each change to an entry or its receipt makes a new revision"
  expect broken_rule(with_an_entry(), "bo", db => db.receipts.put("1", receipt_of("bo"))) == rule
  expect broken_rule(
    with_an_entry(),
    "cy",
    db => db.entries.put("1", Private("bo", vouched_by("cy"))),
  ) == rule
}

test "an entry, its receipt and its history belong to its founder" {
  line = Event { ..line_for("bo", bos_hours(), bos_hours()), deed: :attached }
  misfiled = each("entry", "receipt", "line")
  expect broken_rule(with_an_entry(), "bo", db => {
    revised = Entry { ..bos_hours(), revision: 1 }
    db.entries.put("1", Private(if misfiled == "entry" { "olga" } else { "bo" }, revised))
    db.receipts.put("1", receipt_of(if misfiled == "receipt" { "olga" } else { "bo" }))
    db.history.put(("1", "1"), Private(if misfiled == "line" { "olga" } else { "bo" }, line))
  }) == "an entry, its receipt and its history belong to its founder"
}

test "everyone who has an entry has a name" {
  rule = "everyone who has an entry has a name"
  withdrawn = account_act("bo", "bo", :withdrew)
  expect notice_rule(holding(none), "ada", [withdrawn], db => db.names.remove("bo")) == ""
  expect notice_rule(with_an_entry(), "ada", [withdrawn], db => db.names.remove("bo")) == rule
  expect entry_rule("cy", none, Entry { ..bos_hours(), founder_id: "cy" }) == rule
}

fn named(name: company.CompanyName) -> Company { Company { ..company.unnamed, name } }

fn described_as_halo() -> Act { :described(company.unnamed, named("Halo")) }

test "a change to the company's details adds its line" {
  acts = each<List<Act>>(
    [],
    [:described(named("Halo"), company.unnamed)],
    [:described(company.unnamed, named("Hal"))],
  )
  expect notice_rule(State {}, "ada", acts, db => db.company.name = "Halo")
    == "a change to the company's details adds its line"
}

test "a change to the periods adds its line" {
  cheaper = with_rates(prototype(), 1, 1, 1)
  (schedule, acts) = each<(Schedule, List<Act>)>(
    ([garage(), cheaper], []),
    ([garage(), cheaper], [:added_period(cheaper)]),
    ([garage(), cheaper], [:changed_period(cheaper, prototype())]),
    ([garage()], [:removed_period(garage())]),
    ([cheaper], [:changed_period(prototype(), cheaper)]),
  )
  expect notice_rule(holding(none), "ada", acts, db => db.schedule = schedule)
    == "a change to the periods adds its line"
}

fn account_act(id: Str, name: Str, step: AccountStep) -> Act {
  :account(AccountAct { id, name, step })
}

test "a name that's added, changed or removed adds its line" {
  (id, name) = each<(Text, UserName?)>(("cy", "Cy"), ("bo", "Robert"), ("bo", none))
  acts = each<List<Act>>(
    [],
    [account_act("olga", "olga", :invited(:founder))],
    [account_act("bo", "Robert", :invited(:founder))],
    [account_act("bo", "Robert", :renamed("Bob", "Robert"))],
  )
  expect notice_rule(holding(none), "ada", acts, db => {
    if name is some(chosen) { db.names.put(id, chosen) } else { db.names.remove(id) }
  }) == "a name that's added, changed or removed adds its line"
}

test "a change of role adds its line" {
  var tx = saved_state.fake_tx("ada", this_morning(), rank_of("ada"))
  id = members.add_account(edit tx, "cy@example.com", members.no_password(), database).id
  members.set_role(edit tx, id, Role.founder.rank(), members.allowed_by_app(), database)

  rule = "a change of role adds its line"
  (step, expected) = each<(AccountStep?, Str)>(
    (some(:set_role(:observer, :founder)), ""),
    (some(:set_role(:founder, :observer)), rule),
    (some(:enabled), rule),
    (none, rule),
  )
  before = holding(none)
  var after = copy before
  if step is some(told) { after.add_account_notice(edit tx, id, told) }
  saved_state.run_rules(before, after, edit tx)
  expect "{tx.broken_rule?.text() else ""}" == expected
}

test "a lead who is disabled or demoted has no invitation left to accept" {
  var tx = saved_state.fake_tx("ada", this_morning(), rank_of("ada"))
  id = members.add_account(edit tx, "di@example.com", members.no_password(), database).id
  rule = "a lead who is disabled or demoted has no invitation left to accept"
  (senders, step, expected) = each<(List<Text>, AccountStep, Str)>(
    (["cy", "bo"], :disabled, rule),
    (["bo"], :set_role(:lead, :founder), rule),
    (["bo"], :set_role(:lead, :observer), rule),
    (["bo"], :enabled, ""),
    (["bo", "cy"], :disabled, ""),
    ([], :disabled, ""),
  )
  var before = holding(none)
  for i, by in senders {
    act = account_act(id, "Di", :invited(:lead))
    before.notices.put("{i}", Notice { by, at: this_morning(), act })
  }

  var after = copy before
  after.add_account_notice(edit tx, "bo", step)
  saved_state.run_rules(before, after, edit tx)
  expect "{tx.broken_rule?.text() else ""}" == expected
}

test "the activity is never rewritten" {
  line = Notice { by: "ada", at: this_morning(), act: described_as_halo() }
  var db = State {}
  db.notices.put("1", line)
  rule = "the activity is never rewritten"
  expect broken_rule(db, "ada", after => after.notices.remove("1")) == rule
  expect broken_rule(db, "ada", after => after.notices.put("1", Notice { ..line, by: "bo" }))
    == rule
}

test "a line of the activity names whoever made the change, and when" {
  line = Notice { by: "ada", at: this_morning(), act: described_as_halo() }
  forged = each(
    Notice { ..line, by: "bo" },
    Notice { ..line, by: none },
    Notice { ..line, at: line.at - 1s },
  )
  expect broken_rule(State {}, "ada", db => {
    db.company.name = "Halo"
    db.notices.put("1", forged)
  }) == "a line of the activity names whoever made the change, and when"
}

test "a line of the activity tells of a change that was made" {
  made_up = each(
    described_as_halo(),
    :described(company.unnamed, company.unnamed),
    :added_period(garage()),
    :changed_period(garage(), garage()),
    :removed_period(garage()),
    account_act("bo", "bo", :withdrew),
    account_act("bo", "bo", :renamed("Robert", "bo")),
    account_act("bo", "bo", :added_as_lead),
    account_act("bo", "olga", :disabled),
  )
  expect notice_rule(holding(none), "ada", [made_up], _ => {})
    == "a line of the activity tells of a change that was made"
}
