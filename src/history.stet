// Who did what, to one entry or in the whole company. An entry's history outlasts it.
import server/backend { User }
import ../share/company { Currency }
import ../share/contribution { Contribution }
import ./access
import ./author { Author }
import ./event { Deed, Event }
import ./notice { AccountAct, Act, Notice, PayoutAct }
import ./state { State }

// `entry_id` is none if the entry has been deleted.
pub data EntryDeed {
  entry_id: Text?,
  deed: Deed,
  contribution: Contribution,
  currency: Currency,
  is_in_payout: Bool,
}

// `founder` is the person paid. A payout isn't listed once it has been dropped.
pub data PayoutDeed { act: PayoutAct, founder: Text, is_listed: Bool }

pub type Subject = entry(EntryDeed) | payout(PayoutDeed) | company(Act)

// `by` is the author's name, or none if that's the server.
pub data Happening { key id: Text, by: Text?, at: Moment, about: Subject }

// `older` is what to pass as `before` for the next page, if there is one.
pub data Activity { happenings: List<Happening>, older: Text? }

const page_size = 30

// The newest come first, here and in `recent`.
export query of_entry(user: User, db: State, id: Text) -> List<Happening> {
  db.history.all()
    .under(id)
    .reversed()
    .to_list()
    .filter_map(((key, stored)) => happening(db, key, try access.read(user, stored)))
}

export query recent(user: User, db: State, before: Text?) -> Activity {
  access.check_is_founder(user)

  // An address that's mistyped, or is from an earlier release, gets the first page.
  cursor = if before is some(id) and is_line(db, id) { before } else { none }

  // The one past the page's end shows whether there's another page.
  events = db.history
    .all_by(it => it.newest)
    .before(cursor)
    .reversed()
    .limit(page_size + 1)
    .to_list()
    .filter_map(((key, stored)) => happening(db, key, try access.read(user, stored)))
  notices = db.notices.all()
    .before(cursor)
    .reversed()
    .limit(page_size + 1)
    .to_list()
    .map(((id, saved)) => announcement(db, id, saved))

  var happenings = (events + notices).sorted_by(it => it.id).reversed()
  older: Text? = if happenings.size > page_size { happenings[page_size - 1].id } else { none }
  happenings.truncate(page_size)
  Activity { happenings, older }
}

fn is_line(db: State, id: Str) -> Bool {
  db.notices.has(id) or db.history.count_by(it => it.newest, id) > 0
}

fn happening(db: State, key: (Text, Text), event: Event) -> Happening {
  (entry_id, id) = key
  Happening {
    id,
    by: name_of(db, event.author()),
    at: event.at,
    about: :entry(EntryDeed {
      entry_id: if db.entries.has(entry_id) { copy entry_id } else { none },
      deed: event.deed,
      contribution: event.contribution,
      currency: event.currency else db.company.currency,
      is_in_payout: event.payout_id is not none,
    }),
  }
}

fn announcement(db: State, id: Str, saved: Notice) -> Happening {
  about: Subject = match saved.act {
    :account(then) =>
      :company(:account(AccountAct { ..then, name: db.names.get(then.id) else then.name }))
    :payout(act) => :payout(PayoutDeed {
      act,
      founder: db.name_of(act.founder_id),
      is_listed: db.payouts.has(act.id),
    })
    else => :company(saved.act)
  }

  Happening { id, by: name_of(db, saved.author()), at: saved.at, about }
}

fn name_of(db: State, by: Author) -> Text? {
  match by {
    :server => none
    :person(id) => db.name_of(id)
  }
}
