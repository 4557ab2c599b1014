// The company's name, currency and time zone, which the lead founder sets.
import calls { Edit }
import time
import tzdata
import server/backend { Now, Staff, Tx, User }
import ../share/company { Company }
import ./roles { Role }
import ./state { State, UserName }

// What every screen needs to know about the company and whoever is looking.
pub data Context {
  company: Company,
  today: time.Date,
  my_name: UserName,
  my_role: Role,
  has_entries: Bool,
}

export query context(user: User, db: State, now: Now) -> Context {
  Context {
    company: db.company,
    today: db.today(now),
    my_name: db.names.get(user.id) else panic("every account has a name"),
    my_role: roles.with_rank(user.role),
    has_entries: db.has_entries(),
  }
}

export query time_zones(_: Staff) -> List<Text> { tzdata.names() }

// allow(mass-assignment): the lead sets every field of the company.
export mutation save(_: Staff, edit db: State, edit tx: Tx, change: Edit<Company>) -> Company {
  details = change.over(db.company)
  if tzdata.load(details.time_zone) is none {
    fail calls.invalid("Choose a time zone from the list.", field: "time_zone")
  }

  if db.has_entries() and details.currency != db.company.currency {
    fail calls.invalid(
      "Amounts have already been logged in {db.company.currency.code}.",
      field: "currency",
    )
  }

  if db.has_entries() and state.date_in(details.time_zone, tx.now) < db.today(tx.now) {
    fail calls.invalid(
      "It's still yesterday there. Try again once today has begun.",
      field: "time_zone",
    )
  }

  if details != db.company { db.add_notice(edit tx, :described(db.company, details)) }
  db.company = details
  details
}
