// Makes changes with none of the mutations' checks, so that a test can break a rule on purpose. The
// mutations never do, so nothing else would notice if one were weakened or removed.
import server/private_rows { Private }
import server/saved_state { Tx }
import ../../share/rates { date, garage, prototype }
import ../entry { Entry }
import ../entry_rules { Actor }
import ../event { Event }
import ../history_rules
import ../notice { Act, Notice }
import ../roles { Role }
import ../state { State }
import ./samples { bos_hours, line_for, this_morning }

// The user id of a change that the server makes by itself.
pub const the_server = ""

table rank_of(user_id: Str) -> Int {
  "ada"                              => Role.lead.rank()
  "olga" or rule_breaking.the_server => Role.observer.rank()
  else                               => Role.founder.rank()
}

pub fn tx_of(user_id: Str) -> Tx {
  saved_state.fake_tx(user_id, this_morning(), rank_of(user_id))
}

// ## What a change starts from

// Bo and Olga have names, and the entry's id is "1".
pub fn holding(entry: Entry?) -> State {
  var db = State { schedule: [garage(), prototype()] }
  for id in ["bo", "olga"] { db.names.put(id, id) }
  if entry is not none { force_entry(edit db, entry, line_for("bo", none, entry)) }
  db
}

pub fn with_an_entry() -> State { holding(bos_hours()) }

// Saves or deletes the entry "1", and adds this line to its history.
pub fn force_entry(edit db: State, entry: Entry?, line: Event) {
  owner: Text = entry?.founder_id else "bo"
  if entry is some(saved) {
    db.entries.put("1", Private(owner, Entry { ..saved, revision: db.history.size() }))
  } else {
    db.entries.remove("1")
  }

  db.history.put(("1", "{db.history.size()}"), Private(owner, line))
}

// ## Which rule stops it

// Returns the name of the first rule that this change breaks, or "" if it breaks none.
pub fn first_broken(before: State, after: State, edit tx: Tx) -> Text {
  saved_state.run_rules(before, after, edit tx)
  if tx.broken_rule is some(rule) { "{rule.text()}" } else { "" }
}

// The same, for an edit by `user_id`.
pub fn broken_rule(before: State, user_id: Str, make_edit: fn(edit State)) -> Text {
  var after = copy before, tx = tx_of(user_id)
  make_edit(edit after)
  first_broken(before, after, edit tx)
}

// The same, for an edit that also adds these lines to the activity.
pub fn notice_rule(before: State, user_id: Str, acts: [Act], make_edit: fn(edit State)) -> Text {
  broken_rule(before, user_id, db => {
    make_edit(edit db)
    for i, act in acts {
      db.notices.put("{i}", Notice { by: user_id, at: this_morning(), act })
    }
  })
}

// Returns the rule that stops `user_id` from changing an entry from `was` to `now`, or "".
pub fn entry_rule(user_id: Str, was: Entry?, now: Entry?) -> Text {
  history_rule(user_id, was, now, line_for(user_id, was, now))
}

// The same, for a change that adds this line to the history.
pub fn history_rule(user_id: Str, was: Entry?, now: Entry?, line: Event) -> Text {
  broken_rule(holding(was), user_id, db => force_entry(edit db, now, line))
}

// Asks the rule that a line says what was done, for a change that an earlier rule stops first.
pub fn is_truthful(by: Str, was: Entry?, now: Entry?, line: Event) -> Bool {
  actor = Actor { id: by, is_founder: true, at: this_morning(), today: date("2027-03-01") }
  change = history_rules.Change { was, now, had_receipt: false, has_receipt: false }
  history_rules.tells_of(line, change, actor)
}
