// Logging an entry, and reading one.
import server/backend { Now, Tx, User }
import ../share/contribution { Contribution, Points }
import ../share/rates { Rate }
import ./access
import ./entry { Entry }
import ./pricing
import ./state { State }

pub data EntryDetails {
  id: Text,
  founder: Text,
  contribution: Contribution,
  period: Text,
  rate: Rate,
  worth: Points,
}

export query one(user: User, db: State, id: Text) -> EntryDetails {
  saved = access.entry(db, user, id)
  EntryDetails {
    id,
    founder: db.name_of(saved.founder_id),
    contribution: saved.contribution,
    period: rates.period_on(db.schedule, saved.contribution.day)?.name else "",
    rate: saved.rate,
    worth: contribution.points_for(saved.contribution.amount, saved.rate),
  }
}

// allow(mass-assignment): a founder sets every field of their own contribution.
export mutation log(user: User, edit db: State, edit tx: Tx, logged: Contribution) -> Text {
  access.check_may_log(user)
  rate = pricing.rate_for(db.schedule, db.today(tx.now), logged)
  id = tx.new_id()
  db.add_entry(id, Entry { founder_id: user.id, contribution: logged, rate })
  id
}
