// Paying someone back for many entries at once.
import calls { Seen }
import fields
import time { Date }
import server/backend { Now, Tx, User }
import server/private_rows { Private }
import ../share/company { Currency }
import ../share/contribution { Amount, Points }
import ../share/rates { Hundredths, Kind }
import ./access
import ./entry { Entry }
import ./payment_copies { PaymentTwin }
import ./payout { Order, Part, Payout, Plan, Terms }
import ./payout_parts { Move }
import ./roles
import ./spreading
import ./state { State }

// `id` is the entry's.
pub data PartDetails {
  id: Text,
  description: Text,
  day: Date,
  last_day: Date,
  amount: Amount,
  points: Points,
}

pub PartDetails is fields.Fields

// It's waiting until it has a `confirmed_by`.
pub data Summary {
  key id: Text,
  terms: Terms,
  founder: Text,
  entry_count: Int,
  points: Points,
  recorded_by: Text,
  confirmed_by: Text?,
  allowed: List<access.Action>,
}

// `twin` is there if it's a possible copy.
pub data PayoutDetails { summary: Summary, parts: List<PartDetails>, twin: PaymentTwin? }

// The last recorded comes first.
export query list(user: User, db: State) -> List<Summary> {
  access.payouts(db, user).map(((id, saved)) => summarize(db, user, id, saved)).reversed()
}

export query one(user: User, db: State, id: Text) -> PayoutDetails {
  claim if succeeds {
    db.payout_at(id) is some(found)
      and result.summary.points.units == found.parts.sum(part => part.points.units)
      and are_described(found.parts, result.parts)
      and payment_copies.is_payouts_mark(db, user, id, found, result.twin)
  }

  saved = access.payout(db, user, id)
  PayoutDetails {
    summary: summarize(db, user, id, saved),
    parts: saved.parts.map(part => describe_part(db, user, part)),
    twin: payment_copies.mark_on_payout(db, user, id, saved),
  }
}

pub fn summarize(db: State, user: User, id: Str, saved: Payout) -> Summary {
  Summary {
    id,
    terms: saved.terms,
    founder: db.name_of(saved.terms.founder_id),
    entry_count: saved.parts.size,
    points: payout.points_of(saved.parts),
    recorded_by: db.name_of(saved.recorded_by),
    confirmed_by: saved.confirmed_by.map(by => db.name_of(by)),
    allowed: [access.Action.confirm_repayment, :drop_repayment].filter(
      action => access.payout_refusal(user, saved, action) is none
    ),
  }
}

// `waiting` and `too_recent` count the entries that are passed over. `twin` is there if this would
// be a possible copy.
pub data Preview {
  plan: Plan,
  parts: List<PartDetails>,
  points: Points,
  other_order: Order,
  points_in_other_order: Points,
  waiting: Int,
  too_recent: Int,
  twin: PaymentTwin?,
}

// A refusal is sent as an answer, since a page keeps a query's last result if it later fails.
pub type Answer = fits(Preview) | refused(Text)

export query preview(user: User, db: State, now: Now, terms: Terms) -> Answer {
  // The figures that are shown are those of the plan that's recorded.
  claim if succeeds and result is :fits(shown) {
    shown.plan.terms == terms
      and shown.points.units == shown.plan.parts.sum(part => part.points.units)
      and are_described(shown.plan.parts, shown.parts)
  }

  claim if succeeds and result is :fits(shown) {
    payment_copies.is_mark(db, user, none, payment_copies.paid_by(terms), shown.twin)
  }

  access.check_is_founder(user)
  entries = access.entries(db, user)
  if refusal(entries, terms, db.today(now), db.company.currency) is some(reason) {
    return :refused(reason)
  }

  parts = spreading.parts_of(entries, terms)
  in_other_order = spreading.parts_of(entries, Terms { ..terms, order: terms.order.other() })
  :fits(Preview {
    plan: Plan { terms, parts },
    parts: parts.map(part => describe_part(db, user, part)),
    points: payout.points_of(parts),
    other_order: terms.order.other(),
    points_in_other_order: payout.points_of(in_other_order),
    waiting: entries.count(((_, saved)) => spreading.use_of(saved, terms) is :waiting),
    too_recent: entries.count(((_, saved)) => spreading.use_of(saved, terms) is :too_recent),
    twin: payment_copies.mark_on_preview(db, user, entries, terms),
  })
}

export mutation record(user: User, edit db: State, edit tx: Tx, seen: Seen<Plan>) -> Text {
  check_plan(db, user, tx.now, seen)
  Plan { terms, parts } = seen.value
  (id, recorded) = (tx.new_id(), Payout { terms, parts, recorded_by: user.id })
  payout_parts.apply(edit db, edit tx, user, Move { id, payout: recorded, step: :recorded })
  db.payouts.insert(id, Private(terms.founder_id, recorded))
  db.add_payout_notice(edit tx, id, recorded, :recorded)
  id
}

// Refuses unless this is the plan that a preview would give now.
fn check_plan(db: State, user: User, now: Moment, seen: Seen<Plan>) {
  claim if succeeds {
    roles.is_founder(user.role) and seen.value.terms.day <= db.today(now)
  }

  claim if succeeds {
    every part in seen.value.parts { db.entry_at(part.entry.id)?.revision == part.entry.revision }
  }

  access.check_is_founder(user)
  (terms, entries) = (seen.value.terms, access.entries(db, user))
  if refusal(entries, terms, db.today(now), db.company.currency) is some(reason) {
    fail calls.invalid(reason)
  }

  parts = spreading.parts_of(entries, terms)
  seen.check_unchanged(
    Plan { terms, parts },
    message: "The entries have changed since that preview, so nothing was saved. Check the new one.",
  )
}

// A payout can't change while it waits, so its id is enough to say what's being decided.
export mutation confirm(user: User, edit db: State, edit tx: Tx, id: Text) {
  waiting = access.payout_to(db, user, id, :confirm_repayment)
  payout_parts.apply(edit db, edit tx, user, Move { id, payout: waiting, step: :confirmed })
  db.payouts.put(id, Private(waiting.terms.founder_id, Payout { ..waiting, confirmed_by: user.id }))
  db.add_payout_notice(edit tx, id, waiting, :confirmed)
}

export mutation drop(user: User, edit db: State, edit tx: Tx, id: Text) {
  waiting = access.payout_to(db, user, id, :drop_repayment)
  payout_parts.apply(edit db, edit tx, user, Move { id, payout: waiting, step: :dropped })
  db.payouts.remove(id)
  db.add_payout_notice(edit tx, id, waiting, :dropped)
}

// Returns why there can be no such payout, or none if there can.
fn refusal(entries: [(Text, Entry)], terms: Terms, today: Date, currency: Currency) -> Text? {
  if terms.day > today { return "That day hasn't come yet. Record it once it's paid." }
  most = spreading.most(entries, terms)
  if terms.total <= most { return none }
  "The entries that this can draw on can take {with_unit(most, terms.kind, currency)} at most."
}

fn with_unit(amount: Hundredths, kind: Kind, currency: Currency) -> Text {
  number: Text = "{(amount.units / 100).with_commas()}.{(amount.units % 100).zero_pad(2)}"
  if kind is :hours { "{number} hours" } else { "{currency.symbol}{number}" }
}

spec fn are_described(parts: [Part], shown: [PartDetails]) -> Bool {
  shown.size == parts.size and every i, part in parts {
    shown[i].id == part.entry.id
      and shown[i].amount == part.amount
      and shown[i].points == part.points
  }
}

fn describe_part(db: State, user: User, part: Part) -> PartDetails {
  logged = access.entry(db, user, part.entry.id).contribution
  PartDetails {
    id: part.entry.id,
    description: logged.description,
    day: logged.day,
    last_day: logged.last_day(),
    amount: part.amount,
    points: part.points,
  }
}

// Nothing calls this. On `record` itself, the claim would hide its edits from the rules' proofs.
pub fn records_the_plan(
  user: User,
  edit db: State,
  edit tx: Tx,
  seen: Seen<Plan>,
) -> ProofOnly<Text> {
  claim if succeeds {
    db.payout_at(result) is some(saved)
      and saved.terms == seen.value.terms
      and saved.parts == seen.value.parts
  }

  claim if succeeds {
    every part in seen.value.parts {
      (old db).entry_at(part.entry.id)?.revision == part.entry.revision
    }
  }

  id = record(user, edit db, edit tx, seen)
  proof_only(id)
}
