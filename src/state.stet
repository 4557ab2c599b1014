// What the server saves. Rows are held in memory, and each change is synced to a log on disk before
// the reply is sent. rules.stet has the rules that every change has to follow.
part rules

import time
import tzdata
import server/backend_uploads { SavedFile }
import server/members
import server/private_rows { Private }
import server/saved_state { Tx }
import server/store
import ../share/company { Company }
import ../share/rates { Schedule }
import ./entry { Entry, Question, Tally }
import ./entry_rules { Actor }
import ./event { Deed, Event }
import ./harm
import ./history_rules
import ./invitations
import ./naming
import ./notice { AccountAct, AccountStep, Act, Notice, PayoutAct }
import ./notice_rules
import ./payout { Payout, PayoutStep }
import ./payout_rules
import ./question_rules
import ./repayment_rules
import ./roles { Role }
import ./vouch_rules

pub type UserName = Text
  where not it.is_blank() and it.char_count() <= 60, "Enter a name of up to 60 characters."

pub type State {
  pub company: Company = company.unnamed,
  pub schedule: Schedule = [],
  pub names: store.Table<Text, UserName> = store.Table(),  // by account id

  // By id. Each row's owner is its founder, and main.stet lists what may look inside.
  pub entries: store.Table<Text, Private<Entry>> = store.Table(),
  pub receipts: store.Table<Text, Private<SavedFile>> = store.Table(),  // by the entry's id

  // By the entry's id and the event's. Each row's owner is the entry's founder.
  pub history: store.Table<(Text, Text), Private<Event>, store.InMemory, HistoryIndexes> =
    store.Table(),

  // By id, apart from any that were dropped. Each row's owner is the person paid.
  pub payouts: store.Table<Text, Private<Payout>> = store.Table(),

  // The rest of the activity. Its ids sort among those of the history's events.
  pub notices: store.Table<Text, Notice> = store.Table(),
}

// Ids sort in the order they were made. `newest` has the lines that the activity shows, so a page
// of it never has to walk past a payout's parts.
pub data HistoryIndexes { newest: store.Index<Text> }

pub HistoryIndexes is store.Indexes<(Text, Text), Private<Event>> {
  fn add_keys(edit self, key: (Text, Text), stored: Private<Event>) {
    if stored.read_for_index(@newest).payout_id is none { @newest.add(key.1) }
  }
}

pub State is store.Tables

pub const database = saved_state.Database<State>.new()

// People sign in with an email address that they've shown is theirs. Their session is in a cookie.
pub const store_options: saved_state.Options = saved_state.Options {
  members: members.Options {
    token_transport: :cookie,
    names: :confirmed_emails,
    top_role: Role.lead.rank(),  // so that a lead who leaves can be demoted by the next
  },
}

pub fn State.name_of(self, id: Str) -> Text { @names.get(id) else "" }

// Whether anyone but the account `id` has a name that reads like this one.
pub fn State.is_name_taken(self, id: Str, name: Str) -> Bool {
  claim result == any other: Text {
    other != id and @names.row(other) is some(theirs) and naming.key(theirs) == naming.key(name)
  }

  @names.all()
    .to_list()
    .any(((other, theirs)) => other != id and naming.key(theirs) == naming.key(name))
}

// These are for claims, which may look inside a row since they never run.
pub spec fn inside<T: Copy + Owned>(stored: Private<T>) -> T { opened(some(stored)) else never }

pub spec fn State.entry_at(self, id: Str) -> Entry? { opened(@entries.row(id)) }

pub spec fn State.payout_at(self, id: Str) -> Payout? { opened(@payouts.row(id)) }

pub spec fn State.line_at(self, key: (Text, Text)) -> Event? { opened(@history.row(key)) }

pub spec fn State.line_count(self, id: Text) -> Int { @history.count_in(:under(id)) }

pub spec fn State.every_tally(self) -> [Tally] {
  @entries.entries().map(((_, stored)) => inside(stored).tally())
}

pub fn State.has_entries(self) -> Bool {
  // The rules and the code both ask this before they let the past change.
  claim result or every id: Text { @entries.row(id) is none }

  @entries.size() > 0
}

pub fn State.add_entry(edit self, edit tx: Tx, added: Entry) -> Text {
  id = tx.new_id()
  @entries.insert(id, Private(added.founder_id, added))
  @add_event(edit tx, id, added, :logged)
  id
}

pub fn State.save_entry(
  edit self,
  edit tx: Tx,
  id: Str,
  saved: Entry,
  deed: Deed,
  payout_id: Text? = none,
) {
  claim @entry_at(id) == Entry { ..saved, revision: saved.revision + 1 }
  claim @entries.differs_only_at(old @entries, id)

  @entries.put(id, Private(saved.founder_id, Entry { ..saved, revision: saved.revision + 1 }))
  @add_event(edit tx, id, saved, deed, payout_id: payout_id)
}

pub fn State.delete_entry(edit self, edit tx: Tx, id: Str, deleted: Entry) {
  @entries.remove(id)
  @receipts.remove(id)
  @add_event(edit tx, id, deleted, :deleted)
}

fn State.add_event(
  edit self,
  edit tx: Tx,
  id: Str,
  about: Entry,
  deed: Deed,
  payout_id: Text? = none,
) {
  // The rules about a new line are proved from this, which saves a long search in each mutation.
  claim every key: (Text, Text) {
    identical(@history.row(key), (old @history).row(key))
      or (key.0 == id
        and opened(@history.row(key)) is some(line)
        and (line.by, line.at, line.deed, line.payout_id) == (tx.user_id, tx.now, deed, payout_id)
        and line.contribution == about.contribution
        and line.currency == @company.currency)
  }

  happened = Event {
    by: tx.user_id,
    at: tx.now,
    deed,
    contribution: about.contribution,
    currency: @company.currency,
    payout_id,
  }

  @history.insert((id, tx.new_id()), Private(about.founder_id, happened))
}

pub fn State.add_notice(edit self, edit tx: Tx, act: Act) {
  @notices.insert(tx.new_id(), Notice { by: tx.user_id, at: tx.now, act })
}

pub fn State.add_account_notice(edit self, edit tx: Tx, id: Str, step: AccountStep) {
  @add_notice(edit tx, :account(AccountAct { id, name: @name_of(id), step }))
}

pub fn State.add_payout_notice(edit self, edit tx: Tx, id: Str, about: Payout, step: PayoutStep) {
  @add_notice(edit tx, :payout(PayoutAct {
    id,
    step,
    founder_id: about.terms.founder_id,
    kind: about.terms.kind,
    total: about.terms.total,
    currency: @company.currency,
    entry_count: about.parts.size,
  }))
}

// The date where the company is.
pub fn State.today(self, now: Moment) -> time.Date { date_in(@company.time_zone, now) }

pub fn date_in(time_zone: Str, now: Moment) -> time.Date {
  time.date(now + 1s * seconds_ahead_of_utc(time_zone, now))
}

// The claim is all that the rules' proofs need to know, and keeps them out of the zone database.
fn seconds_ahead_of_utc(time_zone: Str, now: Moment) -> Int {
  claim -1_000_000 < result < 1_000_000

  tzdata.load(time_zone)?.offset_at(now).seconds else 0
}
