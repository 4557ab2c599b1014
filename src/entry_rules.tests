// Breaks each rule about entries and their receipts on purpose.
import server/attachments
import server/backend_uploads { SavedFile }
import server/private_rows { Private }
import ../share/rates { date }
import ./event { Deed, Event }
import ./testing/helpers { put_in }
import ./testing/rule_breaking { broken_rule, entry_rule, force_entry, holding, with_an_entry }
import ./testing/samples { bos_hours, line_for, proposed_by, questioned_by, repaid, vouched_by }

fn receipt_of(owner: Str) -> Private<SavedFile> {
  file = attachments.fake_file("%PDF-1.4")
  Private(owner, SavedFile { file, name: "invoice.pdf", media_type: "application/pdf" })
}

// Returns the rule that stops `user_id` from attaching a receipt to this entry, or removing it.
fn receipt_rule(user_id: Str, entry: Entry, deed: Deed) -> Text {
  var before = holding(entry)
  if deed is :detached { before.receipts.put("1", receipt_of(entry.founder_id)) }
  broken_rule(before, user_id, db => {
    if deed is :detached {
      db.receipts.remove("1")
    } else {
      db.receipts.put("1", receipt_of(entry.founder_id))
    }

    force_entry(edit db, entry, Event { ..line_for(user_id, entry, entry), deed })
  })
}

test "only its founder logs, edits or deletes an entry" {
  (was, now) = each<(Entry?, Entry?)>(
    (none, some(bos_hours())),
    (
      some(bos_hours()),
      some(Entry { ..bos_hours(), contribution: put_in(:hours, 1, "2026-10-01") }),
    ),
    (some(bos_hours()), none),
  )
  expect entry_rule("bo", was, now) == ""
  expect entry_rule(each("ada", "cy"), was, now)
    == "only its founder logs, edits or deletes an entry"
}

test "an entry can't be given away, or logged by an observer" {
  rule = "only its founder logs, edits or deletes an entry"
  expect entry_rule(each("bo", "cy"), bos_hours(), Entry { ..bos_hours(), founder_id: "cy" })
    == rule
  expect entry_rule("olga", none, Entry { ..bos_hours(), founder_id: "olga" }) == rule
}

test "an entry has the rate of its own period" {
  var wrong = bos_hours()
  match each(0..4) {
    0 => wrong.rate = 60
    1 => wrong.contribution.day = date("2027-01-01")
    2 => wrong.contribution.until = date("2027-01-01")
    else => wrong = Entry { ..wrong, contribution: put_in(:hours, 1, "2027-03-02"), rate: 60 }
  }

  expect entry_rule("bo", each<Entry?>(none, some(bos_hours())), wrong)
    == "an entry has the rate of its own period"
}

test "an entry has at most 24 hours for each of its days" {
  rule = "an entry has at most 24 hours for each of its days"
  var logged = bos_hours()
  logged.contribution.until = date("2026-10-02")
  logged.contribution.amount = 48
  expect entry_rule("bo", none, logged) == ""
  if each(false, true) {
    logged.contribution.amount = 48.01
  } else {
    logged.contribution.until = date("2026-09-30")
  }

  expect entry_rule("bo", each<Entry?>(none, bos_hours()), logged) == rule
}

test "only its founder changes an entry's receipt, and not under a vouch" {
  rule = "only its founder changes an entry's receipt, and not under a vouch"
  deed = each(Deed.attached, :detached)
  expect receipt_rule("bo", bos_hours(), deed) == ""
  expect receipt_rule("ada", bos_hours(), deed) == rule
  expect receipt_rule("bo", vouched_by("cy"), deed) == rule
  expect receipt_rule("olga", Entry { ..bos_hours(), founder_id: "olga" }, deed) == rule
}

test "an observer only settles a waiting repayment" {
  rule = "an observer only settles a waiting repayment"
  expect entry_rule("olga", bos_hours(), questioned_by("olga")) == rule
  expect entry_rule("olga", vouched_by("olga"), bos_hours()) == rule

  (was, now, expected) = each(
    (proposed_by("ada"), repaid("ada", "olga"), ""),
    (proposed_by("ada"), vouched_by("cy"), ""),
    (questioned_by("cy"), bos_hours(), rule),
    (vouched_by("cy"), bos_hours(), rule),
  )
  expect entry_rule(
    "olga",
    Entry { ..was, founder_id: "olga" },
    Entry { ..now, founder_id: "olga" },
  ) == expected
}

test "each change to an entry or its receipt makes a new revision" {
  rule = "each change to an entry or its receipt makes a new revision"
  expect broken_rule(with_an_entry(), "bo", db => db.receipts.put("1", receipt_of("bo"))) == rule
  expect broken_rule(
    with_an_entry(),
    "cy",
    db => db.entries.put("1", Private("bo", vouched_by("cy"))),
  ) == rule
}

test "an entry, its receipt and its history belong to its founder" {
  line = Event { ..line_for("bo", bos_hours(), bos_hours()), deed: :attached }
  misfiled = each("entry", "receipt", "line")
  expect broken_rule(with_an_entry(), "bo", db => {
    revised = Entry { ..bos_hours(), revision: 1 }
    db.entries.put("1", Private(if misfiled == "entry" { "olga" } else { "bo" }, revised))
    db.receipts.put("1", receipt_of(if misfiled == "receipt" { "olga" } else { "bo" }))
    db.history.put(("1", "1"), Private(if misfiled == "line" { "olga" } else { "bo" }, line))
  }) == "an entry, its receipt and its history belong to its founder"
}
