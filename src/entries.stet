// Logging, reading, editing and deleting one entry.
import calls { Edit, Seen }
import server/backend { Now, Tx, User }
import ../share/contribution { Contribution, Points }
import ../share/rates { Rate }
import ./access
import ./entry { Entry, Version }
import ./pricing
import ./state { State }

pub data EntryDetails {
  version: Version,
  founder: Text,
  contribution: Contribution,
  period: Text,
  rate: Rate,
  worth: Points,
  allowed: List<access.Action>,
}

export query one(user: User, db: State, id: Text) -> EntryDetails {
  saved = access.entry(db, user, id)
  EntryDetails {
    version: Version { id, revision: saved.revision },
    founder: db.name_of(saved.founder_id),
    contribution: saved.contribution,
    period: rates.period_on(db.schedule, saved.contribution.day)?.name else "",
    rate: saved.rate,
    worth: contribution.points_for(saved.contribution.amount, saved.rate),
    allowed: access.allowed(user, saved),
  }
}

// allow(mass-assignment): a founder sets every field of their own contribution.
export mutation log(user: User, edit db: State, edit tx: Tx, logged: Contribution) -> Text {
  access.check_may_log(user)
  rate = pricing.rate_for(db.schedule, db.today(tx.now), logged)
  id = tx.new_id()
  db.add_entry(id, Entry { founder_id: user.id, contribution: logged, rate })
  id
}

// allow(mass-assignment): a founder sets every field of their own contribution.
export mutation change(
  user: User,
  edit db: State,
  edit tx: Tx,
  id: Text,
  edited: Edit<Contribution>,
) -> Contribution {
  saved = access.entry_to(db, user, id, :change)
  logged = edited.over(saved.contribution)
  if logged != saved.contribution {
    rate = pricing.rate_for(db.schedule, db.today(tx.now), logged)
    db.save_entry(id, Entry { ..saved, contribution: logged, rate })
  }

  logged
}

export mutation delete(user: User, edit db: State, seen: Seen<Version>) {
  _ = access.seen_entry(db, user, seen, :change)
  db.entries.remove(seen.value.id)
}
