// Vouching for another founder's entry.
import calls { Seen }
import server/backend { Now, User }
import ./access
import ./entry { Entry, Version, Vouch }
import ./state { State }

export mutation vouch(user: User, edit db: State, now: Now, seen: Seen<Version>) {
  saved = access.seen_entry(db, user, now, seen, :vouch)
  db.save_entry(seen.value.id, Entry { ..saved, vouch: Vouch { by: user.id, at: now } })
}

export mutation take_back(user: User, edit db: State, now: Now, seen: Seen<Version>) {
  saved = access.seen_entry(db, user, now, seen, :take_back)
  db.save_entry(seen.value.id, Entry { ..saved, vouch: none })
}
