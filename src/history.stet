// Who did what, to one entry or to any. An entry's history outlasts it.
import server/backend { User }
import ../share/company { Currency }
import ../share/contribution { Contribution }
import ./access
import ./event { Deed, Event }
import ./state { State }

// `entry_id` is none if the entry has been deleted.
pub data Happening {
  key id: Text,
  entry_id: Text?,
  by: Text,
  at: Moment,
  deed: Deed,
  contribution: Contribution,
  currency: Currency,
}

// `older` is what to pass as `before` for the next page, if there is one.
pub data Activity { happenings: List<Happening>, older: Text? }

const page_size = 30

// The newest come first, here and in `recent`.
export query of_entry(user: User, db: State, id: Text) -> List<Happening> {
  db.history.all()
    .under(id)
    .reversed()
    .to_list()
    .filter_map(((key, stored)) => happening(db, key, try access.read(user, stored)))
}

export query recent(user: User, db: State, before: Text?) -> Activity {
  access.check_is_founder(user)
  page = db.history
    .all_by(it => it.newest)
    .reversed()
    .page(before else "", page_size, (key, stored) => {
      happening(db, key, try access.read(user, stored))
    })

  Activity { happenings: page.items, older: page.next }
}

fn happening(db: State, key: (Text, Text), event: Event) -> Happening {
  (entry_id, id) = key
  Happening {
    id,
    entry_id: if db.entries.has(entry_id) { copy entry_id } else { none },
    by: db.name_of(event.by),
    at: event.at,
    deed: event.deed,
    contribution: event.contribution,
    currency: event.currency else db.company.currency,
  }
}
