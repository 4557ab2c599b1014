// Vouching for another founder's entry, or asking about it first.
import calls { Seen }
import server/backend { Tx, User }
import ../share/contribution { Remark }
import ./access
import ./entry { Entry, Question, Version, Vouch }
import ./state { State }

export mutation vouch(user: User, edit db: State, edit tx: Tx, seen: Seen<Version>) {
  claim if succeeds {
    (old db).entry_at(seen.value.id)?.revision == seen.value.revision
  }

  saved = access.seen_entry(db, user, tx.now, seen, :vouch)
  add_vouch(edit db, edit tx, user, seen.value.id, saved)
}

// The caller has checked that the user may vouch for it.
pub fn add_vouch(edit db: State, edit tx: Tx, user: User, id: Str, saved: Entry) {
  vouched = Entry { ..saved, vouch: Vouch { by: user.id, at: tx.now }, question: none }
  db.save_entry(edit tx, id, vouched, :vouched)
}

export mutation take_back(user: User, edit db: State, edit tx: Tx, seen: Seen<Version>) {
  saved = access.seen_entry(db, user, tx.now, seen, :take_back)
  db.save_entry(edit tx, seen.value.id, Entry { ..saved, vouch: none }, :took_back)
}

export mutation question(
  user: User,
  edit db: State,
  edit tx: Tx,
  seen: Seen<Version>,
  text: Remark,
) {
  saved = access.seen_entry(db, user, tx.now, seen, :question)
  questioned = Entry { ..saved, question: Question { by: user.id, text } }
  db.save_entry(edit tx, seen.value.id, questioned, :questioned(text))
}

// The entry goes back to waiting, and the question and its answer stay in the history.
export mutation answer(user: User, edit db: State, edit tx: Tx, seen: Seen<Version>, text: Remark) {
  saved = access.seen_entry(db, user, tx.now, seen, :answer)
  db.save_entry(edit tx, seen.value.id, Entry { ..saved, question: none }, :answered(text))
}
