// Finds the payments that may have been recorded twice. It's only a warning, since a repeat can be
// real. A payment's mark is its twin, or none if it has no twin.
import time { Date }
import server/backend { User }
import ../share/contribution { Amount, Payment }
import ../share/rates { Kind }
import ./access
import ./entry { Entry }
import ./payout { Payout, Terms }
import ./state { State }

// A payment that another may be a copy of: the payout with this id, or a single repayment of the
// entry with this id.
pub type PaymentTwin = payout(Text) | waiting_on(Text) | confirmed_on(Text)

// ## Asking for a mark

// The mark on the single repayment that's waiting on this entry.
pub fn mark_on_repayment(db: State, user: User, id: Text, saved: Entry) -> PaymentTwin? {
  claim is_repayments_mark(db, user, id, saved, result)

  if waiting_alone(saved) is none { return none }  // That's usual, and saves reading the ledger.
  visible_payments(db, user).twin_of_repayment(id, saved)
}

// The same for each entry, in order. `entries` is all that the user may see, already read.
pub fn marks_on_repayments(db: State, user: User, entries: [(Text, Entry)]) -> List<PaymentTwin?> {
  proved require identical(entries, visible_entries(db, user))
  claim result.size == entries.size
  claim every i, (id, saved) in entries { is_repayments_mark(db, user, id, saved, result[i]) }

  payments = gather(entries, access.payouts(db, user))
  entries.map(((id, saved)) => payments.twin_of_repayment(id, saved))
}

// Only a payout that's waiting has a mark.
pub fn mark_on_payout(db: State, user: User, id: Text, saved: Payout) -> PaymentTwin? {
  claim is_payouts_mark(db, user, id, saved, result)

  if saved.confirmed_by is not none { return none }  // That saves reading the ledger.
  visible_payments(db, user).twin_of_payout(id, saved)
}

// The same for each of these payouts, in order.
pub fn marks_on_payouts(db: State, user: User, waiting: [(Text, Payout)]) -> List<PaymentTwin?> {
  proved require every (_, saved) in waiting { saved.confirmed_by is none }
  claim result.size == waiting.size
  claim every i, (id, saved) in waiting { is_payouts_mark(db, user, id, saved, result[i]) }

  if waiting.is_empty() { return [] }  // That's usual, and saves reading the ledger.
  payments = visible_payments(db, user)
  waiting.map(((id, saved)) => payments.twin_of_payout(id, saved))
}

// The mark that a payout on these terms would have. `entries` is as for `marks_on_repayments`.
pub fn mark_on_preview(
  db: State,
  user: User,
  entries: [(Text, Entry)],
  terms: Terms,
) -> PaymentTwin? {
  proved require identical(entries, visible_entries(db, user))
  claim is_mark(db, user, none, paid_by(terms), result)

  gather(entries, access.payouts(db, user)).twin(none, of_payout(terms))
}

// ## Matching payments

// What two payments have in common if one may be a copy. `founder_id` is the person paid.
pub data PaymentLikeness { founder_id: Text, kind: Kind, amount: Amount, day: Date }

fn of_payout(terms: Terms) -> PaymentLikeness {
  Terms { founder_id, kind, total, day, .. } = terms
  PaymentLikeness { founder_id, kind, amount: total, day }
}

// Returns none for a part of a payout, since a payout only counts by its total.
fn of_repayment(saved: Entry, payment: Payment, payout_id: Text?) -> PaymentLikeness? {
  if payout_id is not none { return none }
  Payment { amount, day, .. } = payment
  PaymentLikeness { founder_id: saved.founder_id, kind: saved.contribution.kind, amount, day }
}

// Returns none unless a single repayment is waiting on this entry.
fn waiting_alone(saved: Entry) -> PaymentLikeness? {
  waiting = try saved.proposal
  of_repayment(saved, waiting.payment, waiting.payout_id)
}

// All that's waiting or confirmed. It's grouped, so that an inbox doesn't compare every pair.
type Payments { groups: Map<PaymentLikeness, List<PaymentTwin>> = Map() }

fn visible_payments(db: State, user: User) -> Payments {
  gather(access.entries(db, user), access.payouts(db, user))
}

fn gather(entries: [(Text, Entry)], payouts: [(Text, Payout)]) -> Payments {
  claim result.has_just(entries, payouts)

  var found = Payments {}
  for done, (id, saved) in payouts {
    invariant found.has_just([], payouts[..done])

    found.add(of_payout(saved.terms), :payout(id))
  }

  for done, (id, saved) in entries {
    invariant found.has_just(entries[..done], payouts)

    found.add_repayments(id, saved)
  }

  found
}

fn Payments.add_repayments(edit self, id: Text, saved: Entry) {
  claim every paid: PaymentLikeness {
    every twin: PaymentTwin {
      @has(twin, paid) == ((old self).has(twin, paid) or is_single_repayment(id, saved, twin, paid))
    }
  }

  for done, it in saved.repayments {
    invariant every paid: PaymentLikeness {
      every twin: PaymentTwin {
        @has(twin, paid)
          == ((old self).has(twin, paid)
            or (twin == :confirmed_on(id) and any earlier in saved.repayments[..done] {
              earlier.payout_id is none and paid_on(saved, earlier.payment) == paid
            }))
      }
    }

    if of_repayment(saved, it.payment, it.payout_id) is some(paid) { @add(paid, :confirmed_on(id)) }
  }

  if waiting_alone(saved) is some(paid) { @add(paid, :waiting_on(id)) }
}

fn Payments.add(edit self, paid: PaymentLikeness, twin: PaymentTwin) {
  @groups.get_or_insert(paid, []).push(twin)
}

fn Payments.twin_of_repayment(self, id: Text, saved: Entry) -> PaymentTwin? {
  @twin(some(:waiting_on(id)), try waiting_alone(saved))
}

fn Payments.twin_of_payout(self, id: Text, saved: Payout) -> PaymentTwin? {
  @twin(some(:payout(id)), of_payout(saved.terms))
}

// Returns another such payment. `own` is the one being asked about, unless it isn't recorded yet.
fn Payments.twin(self, own: PaymentTwin?, paid: PaymentLikeness) -> PaymentTwin? {
  group = try @groups.get(paid)
  copy try group.first_where(other => own != other)
}

// ## What's claimed

spec fn Payments.has(self, twin: PaymentTwin, paid: PaymentLikeness) -> Bool {
  (@groups.get(paid) else []).has(twin)
}

spec fn Payments.has_just(self, entries: [(Text, Entry)], payouts: [(Text, Payout)]) -> Bool {
  every paid: PaymentLikeness {
    every twin: PaymentTwin { @has(twin, paid) == is_among(entries, payouts, twin, paid) }
  }
}

// A payout's twin, if it has one and is waiting.
pub spec fn is_payouts_mark(
  db: State,
  user: User,
  id: Text,
  saved: Payout,
  twin: PaymentTwin?,
) -> Bool {
  if saved.confirmed_by is not none { return twin is none }
  is_mark(db, user, :payout(id), paid_by(saved.terms), twin)
}

// The twin of the entry's single repayment, if one is waiting and has a twin.
pub spec fn is_repayments_mark(
  db: State,
  user: User,
  id: Text,
  saved: Entry,
  twin: PaymentTwin?,
) -> Bool {
  waiting = saved.proposal else return twin is none
  if waiting.payout_id is not none { return twin is none }
  is_mark(db, user, :waiting_on(id), paid_on(saved, waiting.payment), twin)
}

// The mark names another such payment, and it's only missing if there's no other.
pub spec fn is_mark(
  db: State,
  user: User,
  own: PaymentTwin?,
  paid: PaymentLikeness,
  twin: PaymentTwin?,
) -> Bool {
  if twin is some(other) {
    return own != other and is_visible_payment(db, user, other, paid)
  }

  every other: PaymentTwin {
    own == other or not is_visible_payment(db, user, other, paid)
  }
}

spec fn is_visible_payment(
  db: State,
  user: User,
  twin: PaymentTwin,
  paid: PaymentLikeness,
) -> Bool {
  payouts = access.visible_payouts(db, user).map(((id, stored)) => (id, state.inside(stored)))
  is_among(visible_entries(db, user), payouts, twin, paid)
}

spec fn visible_entries(db: State, user: User) -> [(Text, Entry)] {
  access.visible_rows(db, user).map(((id, stored)) => (id, state.inside(stored)))
}

spec fn is_among(
  entries: [(Text, Entry)],
  payouts: [(Text, Payout)],
  twin: PaymentTwin,
  paid: PaymentLikeness,
) -> Bool {
  (any (id, saved) in payouts { twin == :payout(id) and paid_by(saved.terms) == paid })
    or any (id, saved) in entries { is_single_repayment(id, saved, twin, paid) }
}

spec fn is_single_repayment(
  id: Text,
  saved: Entry,
  twin: PaymentTwin,
  paid: PaymentLikeness,
) -> Bool {
  (twin == :waiting_on(id)
      and saved.proposal is some(it)
      and it.payout_id is none
      and paid_on(saved, it.payment) == paid)
    or (twin == :confirmed_on(id) and any it in saved.repayments {
      it.payout_id is none and paid_on(saved, it.payment) == paid
    })
}

pub spec fn paid_by(terms: Terms) -> PaymentLikeness {
  PaymentLikeness {
    founder_id: terms.founder_id,
    kind: terms.kind,
    amount: terms.total,
    day: terms.day,
  }
}

spec fn paid_on(saved: Entry, payment: Payment) -> PaymentLikeness {
  kind = saved.contribution.kind
  PaymentLikeness { founder_id: saved.founder_id, kind, amount: payment.amount, day: payment.day }
}
