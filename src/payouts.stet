// Paying someone back for many entries at once.
import calls
import fields
import time { Date }
import server/backend { Now, User }
import ../share/company { Currency }
import ../share/contribution { Amount, Points }
import ../share/rates { Hundredths, Kind }
import ./access
import ./entry { Entry }
import ./payout { Part, Plan, Terms }
import ./spreading
import ./state { State }

// `id` is the entry's.
pub data PartDetails {
  id: Text,
  description: Text,
  day: Date,
  last_day: Date,
  amount: Amount,
  points: Points,
}

pub PartDetails is fields.Fields

// `waiting` and `too_recent` count the entries that are passed over.
pub data Preview {
  plan: Plan,
  parts: List<PartDetails>,
  points: Points,
  points_in_other_order: Points,
  waiting: Int,
  too_recent: Int,
}

export query preview(user: User, db: State, now: Now, terms: Terms) -> Preview {
  access.check_is_founder(user)
  entries = access.entries(db, user)
  check_fits(entries, terms, db.today(now), db.company.currency)
  parts = spreading.parts_of(entries, terms)
  in_other_order = spreading.parts_of(entries, Terms { ..terms, order: terms.order.other() })
  Preview {
    plan: Plan { terms, parts },
    parts: parts.map(part => describe_part(db, user, part)),
    points: payout.points_of(parts),
    points_in_other_order: payout.points_of(in_other_order),
    waiting: entries.count(((_, saved)) => spreading.use_of(saved, terms) is :waiting),
    too_recent: entries.count(((_, saved)) => spreading.use_of(saved, terms) is :too_recent),
  }
}

fn check_fits(entries: [(Text, Entry)], terms: Terms, today: Date, currency: Currency) {
  if terms.day > today {
    fail calls.invalid("That day hasn't come yet. Record it once it's paid.", field: "day")
  }

  most = spreading.most(entries, terms)
  if terms.total > most {
    fail calls.invalid(
      "The entries that this can draw on can take {with_unit(most, terms.kind, currency)} at most.",
      field: "total",
    )
  }
}

fn with_unit(amount: Hundredths, kind: Kind, currency: Currency) -> Text {
  number: Text = "{(amount.units / 100).with_commas()}.{(amount.units % 100).zero_pad(2)}"
  if kind is :hours { "{number} hours" } else { "{currency.symbol}{number}" }
}

fn describe_part(db: State, user: User, part: Part) -> PartDetails {
  logged = access.entry(db, user, part.entry.id).contribution
  PartDetails {
    id: part.entry.id,
    description: logged.description,
    day: logged.day,
    last_day: logged.last_day(),
    amount: part.amount,
    points: part.points,
  }
}
