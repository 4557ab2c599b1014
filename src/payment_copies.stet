// Finds the payments that may have been recorded twice. It's only a warning, since a repeat can be
// real.
import time { Date }
import server/backend { User }
import ../share/contribution { Amount, Payment }
import ../share/rates { Kind }
import ./access
import ./entry { Entry }
import ./payout { Payout, Terms }
import ./state { State }

// Where a payment is recorded: as the payout with this id, or as a single repayment of the entry.
pub type Record = payout(Text) | waiting_on(Text) | confirmed_on(Text)

// What two payments have in common if one may be a copy. `founder_id` is the person paid.
pub data Likeness { founder_id: Text, kind: Kind, amount: Amount, day: Date }

pub fn of_payout(terms: Terms) -> Likeness {
  Terms { founder_id, kind, total, day, .. } = terms
  Likeness { founder_id, kind, amount: total, day }
}

// Returns none for a part of a payout, since a payout only counts by its total.
fn of_repayment(saved: Entry, payment: Payment, payout_id: Text?) -> Likeness? {
  if payout_id is not none { return none }
  Payment { amount, day, .. } = payment
  Likeness { founder_id: saved.founder_id, kind: saved.contribution.kind, amount, day }
}

// Returns none unless a single repayment is waiting on this entry.
pub fn waiting_alone(saved: Entry) -> Likeness? {
  waiting = try saved.proposal
  of_repayment(saved, waiting.payment, waiting.payout_id)
}

// All that's waiting or confirmed. It's grouped, so that an inbox doesn't compare every pair.
pub type Payments { groups: Map<Likeness, List<Record>> = Map() }

pub fn gather(entries: [(Text, Entry)], payouts: [(Text, Payout)]) -> Payments {
  claim result.has_just(entries, payouts)

  var found = Payments {}
  for done, (id, saved) in payouts {
    invariant found.has_just([], payouts[..done])

    found.add(of_payout(saved.terms), :payout(id))
  }

  for done, (id, saved) in entries {
    invariant found.has_just(entries[..done], payouts)

    found.add_repayments(id, saved)
  }

  found
}

fn Payments.add_repayments(edit self, id: Text, saved: Entry) {
  claim every paid: Likeness {
    every record: Record {
      @has(record, paid)
        == ((old self).has(record, paid) or is_single_repayment(id, saved, record, paid))
    }
  }

  for done, it in saved.repayments {
    invariant every paid: Likeness {
      every record: Record {
        @has(record, paid)
          == ((old self).has(record, paid)
            or (record == :confirmed_on(id) and any earlier in saved.repayments[..done] {
              earlier.payout_id is none and paid_on(saved, earlier.payment) == paid
            }))
      }
    }

    if of_repayment(saved, it.payment, it.payout_id) is some(paid) { @add(paid, :confirmed_on(id)) }
  }

  if waiting_alone(saved) is some(paid) { @add(paid, :waiting_on(id)) }
}

fn Payments.add(edit self, paid: Likeness, record: Record) {
  @groups.get_or_insert(paid, []).push(record)
}

// Returns another record of such a payment. `own` is none for one that isn't recorded yet.
pub fn Payments.twin(self, own: Record?, paid: Likeness) -> Record? {
  group = try @groups.get(paid)
  copy try group.first_where(other => own != other)
}

// ## What's claimed

spec fn Payments.has(self, record: Record, paid: Likeness) -> Bool {
  (@groups.get(paid) else []).has(record)
}

spec fn Payments.has_just(self, entries: [(Text, Entry)], payouts: [(Text, Payout)]) -> Bool {
  every paid: Likeness {
    every record: Record {
      @has(record, paid) == is_among(entries, payouts, record, paid)
    }
  }
}

// A payout's twin, if it has one and is waiting.
pub spec fn is_payouts_mark(db: State, user: User, id: Text, saved: Payout, twin: Record?) -> Bool {
  if saved.confirmed_by is not none { return twin is none }
  is_mark(db, user, :payout(id), paid_by(saved.terms), twin)
}

// The twin of the entry's single repayment, if one is waiting and has a twin.
pub spec fn is_repayments_mark(
  db: State,
  user: User,
  id: Text,
  saved: Entry,
  twin: Record?,
) -> Bool {
  waiting = saved.proposal else return twin is none
  if waiting.payout_id is not none { return twin is none }
  is_mark(db, user, :waiting_on(id), paid_on(saved, waiting.payment), twin)
}

// The mark names another record of such a payment, and it's only missing if there's no other.
pub spec fn is_mark(db: State, user: User, own: Record?, paid: Likeness, twin: Record?) -> Bool {
  if twin is some(other) { return own != other and is_record_of(db, user, other, paid) }
  every other: Record { own == other or not is_record_of(db, user, other, paid) }
}

spec fn is_record_of(db: State, user: User, record: Record, paid: Likeness) -> Bool {
  entries = access.visible_rows(db, user).map(((id, stored)) => (id, state.inside(stored)))
  payouts = access.visible_payouts(db, user).map(((id, stored)) => (id, state.inside(stored)))
  is_among(entries, payouts, record, paid)
}

spec fn is_among(
  entries: [(Text, Entry)],
  payouts: [(Text, Payout)],
  record: Record,
  paid: Likeness,
) -> Bool {
  (any (id, saved) in payouts { record == :payout(id) and paid_by(saved.terms) == paid })
    or any (id, saved) in entries { is_single_repayment(id, saved, record, paid) }
}

spec fn is_single_repayment(id: Text, saved: Entry, record: Record, paid: Likeness) -> Bool {
  (record == :waiting_on(id)
      and saved.proposal is some(it)
      and it.payout_id is none
      and paid_on(saved, it.payment) == paid)
    or (record == :confirmed_on(id) and any it in saved.repayments {
      it.payout_id is none and paid_on(saved, it.payment) == paid
    })
}

pub spec fn paid_by(terms: Terms) -> Likeness {
  Likeness { founder_id: terms.founder_id, kind: terms.kind, amount: terms.total, day: terms.day }
}

spec fn paid_on(saved: Entry, payment: Payment) -> Likeness {
  kind = saved.contribution.kind
  Likeness { founder_id: saved.founder_id, kind, amount: payment.amount, day: payment.day }
}
