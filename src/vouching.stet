// Vouching for another founder's entry.
import calls { Seen }
import server/backend { Tx, User }
import ./access
import ./entry { Entry, Version, Vouch }
import ./state { State }

export mutation vouch(user: User, edit db: State, edit tx: Tx, seen: Seen<Version>) {
  saved = access.seen_entry(db, user, tx.now, seen, :vouch)
  db.save_entry(
    edit tx,
    seen.value.id,
    Entry { ..saved, vouch: Vouch { by: user.id, at: tx.now } },
    :vouched,
  )
}

export mutation take_back(user: User, edit db: State, edit tx: Tx, seen: Seen<Version>) {
  saved = access.seen_entry(db, user, tx.now, seen, :take_back)
  db.save_entry(edit tx, seen.value.id, Entry { ..saved, vouch: none }, :took_back)
}
