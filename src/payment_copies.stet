// Finds the payments that may have been recorded twice. It's only a warning, since a repeat can be
// real.
import time { Date }
import server/backend { User }
import ../share/contribution { Amount, Payment }
import ../share/rates { Kind }
import ./access
import ./entry { Entry }
import ./payout { Payout, Terms }
import ./state { State }

// Where a payment is recorded: as the payout with this id, or as a single repayment of the entry.
pub type Record = payout(Text) | waiting_on(Text) | confirmed_on(Text)

// What two payments have in common if one may be a copy. `founder_id` is the person paid.
pub data Likeness { founder_id: Text, kind: Kind, amount: Amount, day: Date }

// ## What's claimed

// A payout's twin, if it has one and is waiting.
pub spec fn is_payouts_mark(db: State, user: User, id: Text, saved: Payout, twin: Record?) -> Bool {
  if saved.confirmed_by is not none { return twin is none }
  is_mark(db, user, :payout(id), paid_by(saved.terms), twin)
}

// The twin of the entry's single repayment, if one is waiting and has a twin.
pub spec fn is_repayments_mark(
  db: State,
  user: User,
  id: Text,
  saved: Entry,
  twin: Record?,
) -> Bool {
  waiting = saved.proposal else return twin is none
  if waiting.payout_id is not none { return twin is none }
  is_mark(db, user, :waiting_on(id), paid_on(saved, waiting.payment), twin)
}

// The mark names another record of such a payment, and it's only missing if there's no other.
pub spec fn is_mark(db: State, user: User, own: Record?, paid: Likeness, twin: Record?) -> Bool {
  if twin is some(other) { return own != other and is_record_of(db, user, other, paid) }
  every other: Record { own == other or not is_record_of(db, user, other, paid) }
}

spec fn is_record_of(db: State, user: User, record: Record, paid: Likeness) -> Bool {
  (any (id, row) in access.visible_payouts(db, user) {
    record == :payout(id) and paid_by(state.inside(row).terms) == paid
  })
    or any (id, row) in access.visible_rows(db, user) {
      is_single_repayment(id, state.inside(row), record, paid)
    }
}

spec fn is_single_repayment(id: Text, saved: Entry, record: Record, paid: Likeness) -> Bool {
  (record == :waiting_on(id)
      and saved.proposal is some(it)
      and it.payout_id is none
      and paid_on(saved, it.payment) == paid)
    or (record == :confirmed_on(id) and any it in saved.repayments {
      it.payout_id is none and paid_on(saved, it.payment) == paid
    })
}

pub spec fn paid_by(terms: Terms) -> Likeness {
  Likeness { founder_id: terms.founder_id, kind: terms.kind, amount: terms.total, day: terms.day }
}

spec fn paid_on(saved: Entry, payment: Payment) -> Likeness {
  kind = saved.contribution.kind
  Likeness { founder_id: saved.founder_id, kind, amount: payment.amount, day: payment.day }
}
