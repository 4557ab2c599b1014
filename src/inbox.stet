// The entries and payouts that are waiting for someone to do something.
import server/backend { Now, User }
import ./access
import ./copies
import ./entries { EntryDetails }
import ./entry { Entry }
import ./payment_copies { PaymentTwin }
import ./payout { Payout }
import ./payouts { Summary }
import ./state { State }

// `just_vouched` asks nothing of them, but lets them take back a slip.
pub type Tray = to_confirm | to_answer | to_vouch | just_vouched

pub data Item { tray: Tray, entry: EntryDetails }

export query list(user: User, db: State, now: Now) -> List<Item> {
  claim if succeeds {
    every item in result { has_its_repayments_mark(db, user, item.entry) }
  }

  visible = access.entries(db, user)
  entry_twins = copies.twins_of(visible)
  payment_twins = payment_copies.marks_on_repayments(db, user, visible)
  var items = List<Item>()
  for i, (id, saved) in visible {
    invariant every item in items { has_its_repayments_mark(db, user, item.entry) }

    tray = tray_for(user, now, saved) else continue
    details = entries.describe(db, user, now, id, saved, entry_twins[i], payment_twins[i])
    items.push(Item { tray, entry: details })
  }

  items
}

spec fn has_its_repayments_mark(db: State, user: User, shown: EntryDetails) -> Bool {
  db.entry_at(shown.version.id) is some(saved)
    and payment_copies.is_repayments_mark(db, user, shown.version.id, saved, shown.proposal_twin)
}

// `twin` is there if it's a possible copy.
pub data PayoutItem { summary: Summary, twin: PaymentTwin? }

// Each is one item, since nobody can confirm one of its parts.
export query payouts_to_confirm(user: User, db: State) -> List<PayoutItem> {
  claim if succeeds {
    every item in result {
      db.payout_at(item.summary.id) is some(saved)
        and payment_copies.is_payouts_mark(db, user, item.summary.id, saved, item.twin)
    }
  }

  waiting = to_confirm(db, user)
  twins = payment_copies.marks_on_payouts(db, user, waiting)
  List.filled_by(waiting.size, i => {
    (id, saved) = waiting[i]
    PayoutItem { summary: payouts.summarize(db, user, id, saved), twin: twins[i] }
  })
}

fn to_confirm(db: State, user: User) -> List<(Text, Payout)> {
  access.payouts(db, user)
    .filter(((_, saved)) => access.payout_refusal(user, saved, :confirm_repayment) is none)
}

export query count(user: User, db: State, now: Now) -> Int {
  to_confirm(db, user).size + access.entries(db, user).count(((_, saved)) => {
    tray_for(user, now, saved) is some(tray) and tray is not :just_vouched
  })
}

fn tray_for(user: User, now: Moment, saved: Entry) -> Tray? {
  allowed = access.allowed(user, now, saved)
  if allowed.has(:confirm_repayment) { return :to_confirm }
  if allowed.has(:answer) { return :to_answer }
  if allowed.has(:vouch) and saved.question is none { return :to_vouch }
  if allowed.has(:take_back) { return :just_vouched }
  none
}
