// What the server saves. Rows are held in memory, and each change is synced to a log on disk before
// the reply is sent. rules.stet has the rules that every change has to follow.
part rules

import time
import tzdata
import server/members
import server/private_rows { Private }
import server/saved_state
import server/store
import ../share/company { Company }
import ../share/rates { Schedule }
import ./entry { Entry }
import ./entry_rules { Actor }
import ./roles { Role }

pub type UserName = Text
  where not it.is_blank() and it.char_count() <= 60, "Enter a name of up to 60 characters."

pub type State {
  pub company: Company = company.unnamed,
  pub schedule: Schedule = [],
  pub names: store.Table<Text, UserName> = store.Table(),  // by account id

  // By id. Each row's owner is its founder, and only access.stet can look inside.
  pub entries: store.Table<Text, Private<Entry>> = store.Table(),
}

pub State is store.Tables

pub const database = saved_state.Database<State>.new()

// People sign in with an email address that they've shown is theirs. Their session is in a cookie.
pub const store_options: saved_state.Options = saved_state.Options {
  members: members.Options {
    token_transport: :cookie,
    names: :confirmed_emails,
    top_role: Role.lead.rank(),  // so that a lead who leaves can be demoted by the next
  },
}

pub fn State.name_of(self, id: Str) -> Text { @names.get(id) else "" }

pub fn State.has_entries(self) -> Bool { @entries.size() > 0 }

pub fn State.add_entry(edit self, id: Str, added: Entry) {
  @entries.insert(id, Private(added.founder_id, added))
}

pub fn State.save_entry(edit self, id: Str, saved: Entry) {
  @entries.put(id, Private(saved.founder_id, Entry { ..saved, revision: saved.revision + 1 }))
}

// The date where the company is.
pub fn State.today(self, now: Moment) -> time.Date { date_in(@company.time_zone, now) }

pub fn date_in(time_zone: Str, now: Moment) -> time.Date {
  zone = tzdata.load(time_zone) else return time.date(now)
  zone.to_local(now).date
}
