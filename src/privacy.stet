// Proves that what's in someone else's entry, receipt, history or payout, or in a notice, makes no
// difference to what an observer is sent. Each proof calls a query, swaps one such row for any
// other, and calls it again. Nothing calls this code. access.tests covers the other routes.
import extra/data_table { Query }
import server/backend { Now, User }
import server/backend_uploads { SavedFile }
import server/private_rows { Private }
import ./access
import ./bulk_vouching
import ./entries
import ./entry { Entry }
import ./event { Event }
import ./history
import ./inbox
import ./ledger
import ./notice { Notice }
import ./owed
import ./ownership
import ./payout { Payout, Terms }
import ./payouts
import ./state { State }

// A row's key, and what to put there.
pub type Swap =
  | entry(Text, Entry)
  | receipt(Text, SavedFile)
  | line((Text, Text), Event)
  | payout(Text, Payout)
  | notice(Text, Notice)

// This doesn't ask access.stet who may see the row, or a mistake there would be repeated here.
fn swapped(db: State, user: User, swap: Swap) -> State {
  claim identical(access.visible_rows(result, user), access.visible_rows(db, user))
  claim identical(access.visible_payouts(result, user), access.visible_payouts(db, user))

  var changed = copy db
  if user.role >= 1 { return changed }
  match swap {
    :entry(id, other) => if db.entries.get(id) is some(stored) and stored.owner != user.id {
      changed.entries.put(id, Private(stored.owner, other))
    }
    :receipt(id, other) => if db.receipts.get(id) is some(stored) and stored.owner != user.id {
      changed.receipts.put(id, Private(stored.owner, other))
    }
    :line(key, other) => if db.history.get(key) is some(stored) and stored.owner != user.id {
      changed.history.put(key, Private(stored.owner, other))
    }
    :payout(id, other) => if db.payouts.get(id) is some(stored) and stored.owner != user.id {
      changed.payouts.put(id, Private(stored.owner, other))
    }
    :notice(id, other) => changed.notices.put(id, other)
  }

  changed
}

type Outcome<T, E> = replied(T) | refused(E)

fn outcome<T, E>(reply: fn() -> T fails E) -> Outcome<T, E> {
  :replied(reply() catch refusal { return :refused(refusal) })
}

pub fn an_entry_hides_it(db: State, user: User, swap: Swap, now: Now, id: Text) -> ProofOnly<Bool>
    fails nothing {
  claim result

  changed = swapped(db, user, swap)
  before = outcome(() => entries.one(user, db, now, id))
  after = outcome(() => entries.one(user, changed, now, id))
  proof_only(identical(before, after))
}

pub fn a_receipt_hides_it(db: State, user: User, swap: Swap, id: Text) -> ProofOnly<Bool>
    fails nothing {
  claim result

  changed = swapped(db, user, swap)
  before = access.receipt(db, user, id)
  after = access.receipt(changed, user, id)
  proof_only(identical(before, after))
}

pub fn the_ledger_hides_it(db: State, user: User, swap: Swap, query: Query) -> ProofOnly<Bool>
    fails nothing {
  claim result

  changed = swapped(db, user, swap)
  before = outcome(() => ledger.search(user, db, query))
  after = outcome(() => ledger.search(user, changed, query))
  proof_only(identical(before, after))
}

pub fn the_spreadsheet_hides_it(db: State, user: User, swap: Swap, query: Query) -> ProofOnly<Bool>
    fails nothing {
  claim result

  changed = swapped(db, user, swap)
  before = outcome(() => ledger.spreadsheet(user, db, query))
  after = outcome(() => ledger.spreadsheet(user, changed, query))
  proof_only(identical(before, after))
}

pub fn vouch_for_these_hides_it(
  db: State,
  user: User,
  swap: Swap,
  now: Now,
  query: Query,
) -> ProofOnly<Bool> fails nothing {
  claim result

  changed = swapped(db, user, swap)
  before = outcome(() => bulk_vouching.preview(user, db, now, query))
  after = outcome(() => bulk_vouching.preview(user, changed, now, query))
  proof_only(identical(before, after))
}

pub fn the_inbox_count_hides_it(db: State, user: User, swap: Swap, now: Now) -> ProofOnly<Bool>
    fails nothing {
  claim result

  changed = swapped(db, user, swap)
  before = outcome(() => inbox.count(user, db, now))
  after = outcome(() => inbox.count(user, changed, now))
  proof_only(identical(before, after))
}

pub fn the_activity_hides_it(db: State, user: User, swap: Swap, cursor: Text?) -> ProofOnly<Bool>
    fails nothing {
  claim result

  changed = swapped(db, user, swap)
  before = outcome(() => history.recent(user, db, cursor))
  after = outcome(() => history.recent(user, changed, cursor))
  proof_only(identical(before, after))
}

pub fn whats_owed_hides_it(db: State, user: User, swap: Swap) -> ProofOnly<Bool> fails nothing {
  claim result

  changed = swapped(db, user, swap)
  before = outcome(() => owed.balances(user, db))
  after = outcome(() => owed.balances(user, changed))
  proof_only(identical(before, after))
}

pub fn the_list_of_payouts_hides_it(db: State, user: User, swap: Swap) -> ProofOnly<Bool>
    fails nothing {
  claim result

  changed = swapped(db, user, swap)
  before = outcome(() => payouts.list(user, db))
  after = outcome(() => payouts.list(user, changed))
  proof_only(identical(before, after))
}

pub fn a_payout_hides_it(db: State, user: User, swap: Swap, id: Text) -> ProofOnly<Bool>
    fails nothing {
  claim result

  changed = swapped(db, user, swap)
  before = outcome(() => payouts.one(user, db, id))
  after = outcome(() => payouts.one(user, changed, id))
  proof_only(identical(before, after))
}

pub fn a_preview_hides_it(
  db: State,
  user: User,
  swap: Swap,
  now: Now,
  terms: Terms,
) -> ProofOnly<Bool> fails nothing {
  claim result

  changed = swapped(db, user, swap)
  before = outcome(() => payouts.preview(user, db, now, terms))
  after = outcome(() => payouts.preview(user, changed, now, terms))
  proof_only(identical(before, after))
}

pub fn the_inbox_of_payouts_hides_it(db: State, user: User, swap: Swap) -> ProofOnly<Bool>
    fails nothing {
  claim result

  changed = swapped(db, user, swap)
  before = outcome(() => inbox.payouts_to_confirm(user, db))
  after = outcome(() => inbox.payouts_to_confirm(user, changed))
  proof_only(identical(before, after))
}
