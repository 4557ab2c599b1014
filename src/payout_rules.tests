// Breaks each rule about payouts on purpose.
import server/private_rows { Private }
import ../share/rates { date }
import ./entry { Question, Version }
import ./event { Event }
import ./notice { Act, PayoutAct }
import ./payout { Terms }
import ./state { State }
import ./testing/rule_breaking { holding, notice_rule }
import ./testing/samples { line_for, vouched_by }

// Bo's two entries, "a" and "b", and the payout "p".
data Books { a: Entry, b: Entry, payout: Payout? = none, owner: Text = "bo" }

fn part_on(id: Str) -> Part {
  Part { entry: Version { id, revision: 0 }, amount: 4, points: 400 }
}

fn eight_hours() -> Payout {
  terms = Terms { founder_id: "bo", kind: :hours, total: 8, day: date("2027-03-01") }
  Payout { terms, parts: [part_on("a"), part_on("b")], recorded_by: "ada" }
}

fn free() -> Books { Books { a: vouched_by("cy"), b: vouched_by("cy") } }

fn waiting(payout: Payout = eight_hours()) -> Books {
  held = Entry { ..vouched_by("cy"), proposal: payout.proposal_for("p", part_on("a")) }
  Books { a: held, b: held, payout }
}

fn confirmed() -> Books {
  paid = waiting().a.confirmed_by("bo")
  Books { a: paid, b: paid, payout: Payout { ..eight_hours(), confirmed_by: "bo" } }
}

// Returns the rule that stops `user_id` from making this change with honest lines, or "".
fn rule_between(user_id: Str, was: Books, now: Books) -> Text {
  payout_notice_rule(
    user_id,
    was,
    now,
    if was.payout == now.payout { [] } else { [act_between(was, now)] },
  )
}

fn act_between(was: Books, now: Books) -> PayoutAct {
  Payout { terms, parts, .. } = (now.payout else was.payout) else panic("one of them has it")
  step: PayoutStep = if was.payout is none {
    :recorded
  } else if now.payout is none {
    :dropped
  } else {
    :confirmed
  }

  Terms { founder_id, kind, total, .. } = terms
  PayoutAct { id: "p", step, founder_id, kind, total, currency: :usd, entry_count: parts.size }
}

// The same, for a change that adds these lines to the activity.
fn payout_notice_rule(user_id: Str, was: Books, now: Books, acts: [PayoutAct]) -> Text {
  var before = holding(none)
  for (id, saved) in [("a", was.a), ("b", was.b)] {
    before.entries.put(id, Private(saved.founder_id, saved))
  }

  if was.payout is some(saved) { before.payouts.put("p", Private(was.owner, saved)) }
  notice_rule(before, user_id, acts.map(act => Act.payout(act)), db => {
    force_part(edit db, user_id, "a", was.a, now.a)
    force_part(edit db, user_id, "b", was.b, now.b)
    if now.payout is some(saved) {
      db.payouts.put("p", Private(now.owner, saved))
    } else {
      db.payouts.remove("p")
    }
  })
}

// Changes the entry that a part is on, with an honest line of history.
fn force_part(edit db: State, by: Str, id: Str, was: Entry, now: Entry) {
  if was == now { return }
  payout_id = (now.proposal else was.proposal)?.payout_id
  db.entries.put(id, Private(now.founder_id, Entry { ..now, revision: 1 }))
  db.history.put((id, id), Private(now.founder_id, Event { ..line_for(by, was, now), payout_id }))
}

test "a payout is recorded, and then only confirmed or dropped" {
  expect rule_between("ada", free(), waiting()) == ""
  expect rule_between("bo", waiting(), confirmed()) == ""
  expect rule_between(each("ada", "bo"), waiting(), free()) == ""

  var reworded = eight_hours()
  reworded.terms.note = "In cash"
  for (by, was, now) in [
    ("ada", free(), Books { ..waiting(), payout: Payout { ..eight_hours(), recorded_by: "cy" } }),
    ("ada", free(), Books { ..waiting(), payout: confirmed().payout }),
    ("ada", waiting(), waiting(reworded)),
    ("bo", waiting(), Books { ..confirmed(), payout: Payout { ..reworded, confirmed_by: "bo" } }),
    ("cy", waiting(), Books { ..waiting(), payout: confirmed().payout }),
    ("bo", confirmed(), Books { ..confirmed(), payout: none }),
  ] {
    expect rule_between(by, was, now) == "a payout is recorded, and then only confirmed or dropped"
  }
}

test "each of a payout's parts is recorded, confirmed or dropped with it" {
  rule = "each of a payout's parts is recorded, confirmed or dropped with it"
  expect rule_between("ada", free(), Books { ..waiting(), b: free().b }) == rule
  expect rule_between("bo", waiting(), Books { ..confirmed(), b: each(waiting().b, free().b) })
    == rule
  expect rule_between("bo", waiting(), Books { ..free(), b: each(waiting().b, confirmed().b) })
    == rule

  var wrong = eight_hours()
  match each(0..4) {
    0 => wrong.terms.kind = :spending
    1 => wrong.terms.founder_id = "olga"
    2 => wrong.terms.day = date("2027-02-28")
    else => wrong = Payout { ..wrong, parts: [part_on("a"), Part { ..part_on("b"), points: 399 }] }
  }

  expect rule_between("ada", free(), Books { ..waiting(), payout: wrong }) == rule
}

test "no part of a payout is recorded, confirmed or dropped alone" {
  rule = "no part of a payout is recorded, confirmed or dropped alone"
  expect rule_between("bo", waiting(), Books { ..waiting(), b: each(confirmed().b, free().b) })
    == rule
  expect rule_between("ada", free(), Books { ..free(), b: waiting().b }) == rule
  expect rule_between("ada", Books { ..waiting(), b: free().b }, waiting()) == rule
}

test "a payout's parts add up to its total" {
  twice = Payout { ..eight_hours(), parts: [part_on("a"), part_on("a")] }
  expect rule_between("ada", free(), Books { ..waiting(twice), b: free().b })
    == "a payout's parts add up to its total"
}

test "a payout belongs to the person paid" {
  expect rule_between("ada", free(), Books { ..waiting(), owner: "olga" })
    == "a payout belongs to the person paid"
}

test "recording, confirming or dropping a payout adds its line, and no other" {
  rule = "recording, confirming or dropping a payout adds its line, and no other"
  (by, was, now) =
    each(("ada", free(), waiting()), ("bo", waiting(), confirmed()), ("bo", waiting(), free()))
  act = act_between(was, now)
  expect payout_notice_rule(by, was, now, []) == rule
    and payout_notice_rule(by, was, now, [act, act]) == rule
  for wrong in [
    PayoutAct { ..act, id: "q" },
    PayoutAct { ..act, step: if act.step is :dropped { :confirmed } else { :dropped } },
    PayoutAct { ..act, founder_id: "ada" },
    PayoutAct { ..act, kind: :spending },
    PayoutAct { ..act, total: 4 },
    PayoutAct { ..act, currency: :eur },
    PayoutAct { ..act, entry_count: 1 },
  ] {
    expect payout_notice_rule(by, was, now, [wrong]) == rule
  }

  expect payout_notice_rule(by, was, was, [act])
    == "a line of the activity tells of a change that was made"
}

// One entry is listed twice, and a cheaper one takes the place of its second part.
test "a payout has just the points at stake that were previewed" {
  twice = Payout { ..eight_hours(), parts: [part_on("a"), part_on("a")] }
  (was, now) = (Books { ..free(), b: Entry { ..free().b, rate: 60 } }, waiting(twice))
  expect rule_between("ada", was, Books { ..now, b: Entry { ..now.b, rate: 60 } })
    == "a payout has just the points at stake that were previewed"
}

test "a payout removes just the points at stake, and only from the person paid" {
  rule = "a payout removes just the points at stake, once it's confirmed, from the person paid"
  single = Payout {
    terms: Terms { ..eight_hours().terms, total: 4 },
    parts: [part_on("a")],
    recorded_by: "cy",
  }

  recorded = Books { ..waiting(single), b: free().b }
  expect rule_between("cy", free(), recorded) == ""
  expect rule_between("cy", free(), Books { ..recorded, b: Entry { ..free().b, vouch: none } })
    == rule

  olgas = Entry { ..free().b, founder_id: "olga", vouch: none }
  asked = Entry { ..olgas, question: Question { by: "cy", text: "Why?" } }
  expect rule_between("cy", Books { ..free(), b: olgas }, Books { ..recorded, b: asked }) == rule
}
