// Being paid back for an entry. One founder records a repayment, and it counts once a second person
// confirms it. One of the two is always whoever was paid.
import calls { Seen }
import time { Date }
import server/backend { Tx, User }
import ../share/contribution { Payment }
import ./access
import ./entry { Entry, Proposal, Version }
import ./state { State }

// allow(mass-assignment): whoever records a payment gives all of its fields.
export mutation record(
  user: User,
  edit db: State,
  edit tx: Tx,
  seen: Seen<Version>,
  payment: Payment,
) {
  claim if succeeds { db.entry_at(seen.value.id)?.proposal?.payment == payment }

  saved = access.seen_entry(db, user, tx.now, seen, :record_repayment)
  check_fits(saved, db.today(tx.now), payment)
  db.save_entry(
    edit tx,
    seen.value.id,
    Entry { ..saved, proposal: Proposal { payment, by: user.id } },
    :recorded(payment),
  )
}

export mutation confirm(user: User, edit db: State, edit tx: Tx, seen: Seen<Version>) {
  claim if succeeds {
    (old db).entry_at(seen.value.id)?.revision == seen.value.revision
  }

  saved = access.seen_entry(db, user, tx.now, seen, :confirm_repayment)
  payment = saved.proposal?.payment else panic("access has just checked for one")
  db.save_entry(edit tx, seen.value.id, saved.confirmed_by(user.id), :confirmed(payment))
}

// Either side can drop a repayment that hasn't been confirmed.
export mutation drop(user: User, edit db: State, edit tx: Tx, seen: Seen<Version>) {
  saved = access.seen_entry(db, user, tx.now, seen, :drop_repayment)
  payment = saved.proposal?.payment else panic("access has just checked for one")
  db.save_entry(edit tx, seen.value.id, Entry { ..saved, proposal: none }, :dropped(payment))
}

fn check_fits(saved: Entry, today: Date, payment: Payment) {
  claim succeeds
    == (payment.amount <= saved.left() and saved.contribution.last_day() <= payment.day <= today)

  if payment.amount > saved.left() {
    fail calls.invalid("Only {saved.left()} is left to repay.", field: "amount")
  }

  if payment.day > today {
    fail calls.invalid("That day hasn't come yet. Record it once it's paid.", field: "day")
  }

  if payment.day < saved.contribution.last_day() {
    fail calls.invalid(
      "It can't have been repaid before {saved.contribution.last_day()}, when it was put in.",
      field: "day",
    )
  }
}
