// Vouching in one go for the entries that the ledger's search and filters find.
import extra/data_table { Query }
import server/backend { Now, Tx, User }
import ../share/contribution { Points }
import ./access
import ./copies { EntryTwin }
import ./entry { Entry, Version, Vouch }
import ./ledger
import ./roles
import ./state { State }
import ./vouching

pub data Subtotal { key founder_id: Text, founder: Text, entry_count: Int, points: Points }

// `entries` are the ones to vouch for, and the four numbers count those that are left.
pub data Batch {
  entries: List<Version>,
  people: List<Subtotal>,
  questioned: Int,
  taken_back: Int,
  possible_copies: Int,
  own: Int,
}

// People are in the order they joined.
export query preview(user: User, db: State, now: Now, query: Query) -> Batch {
  claim succeeds == roles.is_founder(user.role)

  // It asks about just those that are found and ready.
  claim if succeeds {
    every version in result.entries { is_covered(db, user, query, version) }
  }

  claim if succeeds {
    every version: Version {
      if is_covered(db, user, query, version) { result.entries.has(version) }
    }
  }

  access.check_is_founder(user)
  found = judge(db, user, now).filter(it => ledger.finds(db, query, it.id, it.saved))
  ready = found.filter(it => it.verdict is :ready)
  Batch {
    entries: ready.map(it => it.version()),
    people: db.names.all()
      .to_list()
      .map(((id, name)) => subtotal(ready, id, name))
      .filter(person => person.entry_count > 0),
    questioned: found.count(it => it.verdict is :questioned),
    taken_back: found.count(it => it.verdict is :taken_back),
    possible_copies: found.count(it => it.verdict is :possible_copy),
    own: found.count(it => it.verdict is :own),
  }
}

fn subtotal(ready: [Judged], founder_id: Str, founder: Str) -> Subtotal {
  theirs = ready.filter(it => it.saved.founder_id == founder_id)
  Subtotal {
    founder_id,
    founder,
    entry_count: theirs.size,
    points: theirs.sum(it => it.saved.worth()),
  }
}

// Returns how many were vouched for. `shown` is from a preview, so each entry is judged again. One
// can become a possible copy without changing.
export mutation vouch(user: User, edit db: State, edit tx: Tx, shown: List<Version>) -> Int {
  access.check_is_founder(user)
  ready = still_ready(db, user, tx.now, shown)
  vouch_for_each(edit db, edit tx, user, ready)
  ready.size
}

fn still_ready(db: State, user: User, now: Moment, shown: [Version]) -> List<Judged> {
  proved require roles.is_founder(user.role)
  claim every it in result {
    db.entry_at(it.id) == it.saved and shown.has(it.version()) and is_ready(db, user, it.version())
  }

  claim every version in shown {
    if is_ready(db, user, version) {
      any it in result { it.id == version.id }
    }
  }

  wanted = Set.of(shown)
  judge(db, user, now).filter(it => it.verdict is :ready and wanted.has(it.version()))
}

fn vouch_for_each(edit db: State, edit tx: Tx, user: User, ready: [Judged]) {
  proved require every it in ready { db.entry_at(it.id) == it.saved and it.saved.vouch is none }
  spec given = Vouch { by: user.id, at: (old tx).now }
  claim has_only_vouched(old db, db, given, ready)
  claim has_only_vouch_lines(old db, db, tx.user_id, tx.now)
  claim if succeeds {
    every it in ready { has_vouched(old db, db, given, it.id) }
  }

  for done, it in ready {
    invariant has_only_vouched(old db, db, given, ready)
    invariant has_only_vouch_lines(old db, db, tx.user_id, tx.now)
    invariant every earlier in ready[..done] { has_vouched(old db, db, given, earlier.id) }

    vouching.add_vouch(edit db, edit tx, user, it.id, it.saved)
  }
}

// An entry is ready for a founder's vouch, or else this is the first reason to leave it.
type Verdict = vouched | questioned | taken_back | possible_copy | own | ready

data Judged { id: Text, saved: Entry, verdict: Verdict }

fn Judged.version(self) -> Version { Version { id: @id, revision: @saved.revision } }

// This goes through the whole ledger, since a search may find a copy and not its twin.
fn judge(db: State, user: User, now: Moment) -> List<Judged> {
  proved require roles.is_founder(user.role)
  claim every it in result { is_fair(db, user, it) }
  claim every id: Text {
    db.entry_at(id) is none or any it in result { it.id == id }
  }

  entries = access.entries(db, user)
  twins = copies.twins_of(entries)
  var judged = List<Judged>()
  for i, (id, saved) in entries {
    invariant judged.size == i
    invariant every j, it in judged { it.id == entries[j].0 }
    invariant every it in judged { is_fair(db, user, it) }

    proof a_twin_is_any_alike(db, entries, id, saved)
    judged.push(Judged { id, saved, verdict: verdict_on(db, user, now, id, saved, twins[i]) })
  }

  judged
}

fn verdict_on(
  db: State,
  user: User,
  now: Moment,
  id: Text,
  saved: Entry,
  twin: EntryTwin?,
) -> Verdict {
  if saved.vouch is not none { return :vouched }
  if saved.question is not none { return :questioned }
  if shows_taking_back(db, user, id) { return :taken_back }
  if twin is not none { return :possible_copy }
  if access.refusal(user, now, saved, :vouch) is none { :ready } else { :own }
}

// An entry itself keeps no sign of a vouch that was taken back, but its history does.
fn shows_taking_back(db: State, user: User, id: Text) -> Bool {
  claim if roles.is_founder(user.role) { result == had_vouch_taken_back(db, id) }

  db.history.all()
    .under(id)
    .to_list()
    .any(((_, stored)) => access.read(user, stored)?.deed == :took_back)
}

// ## What's claimed

// It's another founder's entry, as it stands, with no vouch, no open question and no twin. Nobody
// has ever taken back a vouch for it.
spec fn is_ready(db: State, user: User, version: Version) -> Bool {
  saved = db.entry_at(version.id) else return false
  saved.revision == version.revision
    and saved.founder_id != user.id
    and saved.vouch is none
    and saved.question is none
    and not had_vouch_taken_back(db, version.id)
    and is_unlike_the_rest(db, version.id, saved)
}

spec fn had_vouch_taken_back(db: State, id: Text) -> Bool {
  any key: (Text, Text) { key.0 == id and db.line_at(key)?.deed == :took_back }
}

spec fn is_unlike_the_rest(db: State, id: Text, saved: Entry) -> Bool {
  every other_id: Text {
    if other_id != id and db.entry_at(other_id) is some(other) {
      not copies.are_alike(other, saved)
    }
  }
}

spec fn is_covered(db: State, user: User, query: Query, version: Version) -> Bool {
  is_ready(db, user, version)
    and db.entry_at(version.id) is some(saved)
    and ledger.finds(db, query, version.id, saved)
}

// Nothing calls this. On `vouch` itself, the claims would hide its edits from the rules' proofs.
pub fn vouches_for_just_those(
  user: User,
  edit db: State,
  edit tx: Tx,
  shown: List<Version>,
) -> ProofOnly<Int> {
  spec given = Vouch { by: user.id, at: (old tx).now }
  claim if succeeds {
    every version in shown {
      if is_ready(old db, user, version) { db.entry_at(version.id)?.vouch == given }
    }
  }

  claim every id: Text {
    identical(db.entry_at(id), (old db).entry_at(id))
      or any version in shown { version.id == id and is_ready(old db, user, version) }
  }

  // Nobody loses their vouch or their question.
  claim every id: Text {
    if (old db).entry_at(id) is some(was) and (was.vouch is not none or was.question is not none) {
      db.entry_at(id) == was
    }
  }

  // Whatever has been done to it since, an entry whose vouch was taken back is left alone.
  claim every key: (Text, Text) {
    if (old db).line_at(key)?.deed == :took_back { db.entry_at(key.0) == (old db).entry_at(key.0) }
  }

  count = vouch(user, edit db, edit tx, shown)
  proof_only(count)
}

// ## What the proofs need to know

spec fn is_fair(db: State, user: User, judged: Judged) -> Bool {
  db.entry_at(judged.id) == judged.saved
    and (judged.verdict is :ready) == is_ready(db, user, judged.version())
}

proof fn a_twin_is_any_alike(db: State, entries: [(Text, Entry)], id: Text, saved: Entry) {
  require is_the_ledger(db, entries)
  claim if saved.vouch is none {
    (copies.expected_twin(entries, id, saved) is none) == is_unlike_the_rest(db, id, saved)
  }
}

spec fn is_the_ledger(db: State, entries: [(Text, Entry)]) -> Bool {
  (every (id, saved) in entries { db.entry_at(id) == saved }) and every id: Text {
    db.entry_at(id) is none or any it in entries { it.0 == id }
  }
}

// Each entry is as it was, or is one of these and has been vouched for.
spec fn has_only_vouched(before: State, after: State, given: Vouch, ready: [Judged]) -> Bool {
  every id: Text {
    after.line_count(id) >= before.line_count(id)
      and (identical(after.entries.row(id), before.entries.row(id))
        or (has_vouched(before, after, given, id) and any it in ready { it.id == id }))
  }
}

spec fn has_vouched(before: State, after: State, given: Vouch, id: Text) -> Bool {
  was = before.entry_at(id) else return false
  now = after.entry_at(id) else return false
  (now.vouch == given and now.question is none and now.revision > was.revision)
    and (now.founder_id, now.contribution, now.rate) == (was.founder_id, was.contribution, was.rate)
    and (now.repayments == was.repayments and now.proposal == was.proposal)
    and after.entries.row(id)?.owner == was.founder_id
    and after.line_count(id) > before.line_count(id)
}

// Each line is as it was, or is new and tells of its entry's vouch.
spec fn has_only_vouch_lines(before: State, after: State, by: Str, at: Moment) -> Bool {
  every key: (Text, Text) {
    identical(after.history.row(key), before.history.row(key))
      or (before.history.row(key) is none
        and before.entry_at(key.0) is some(was)
        and was.vouch is none
        and after.entry_at(key.0)?.vouch is not none
        and after.history.row(key)?.owner == was.founder_id
        and after.line_at(key) is some(line)
        and (line.by == by and line.at == at and line.deed is :vouched and line.payout_id is none)
        and line.currency == before.company.currency
        and line.contribution == was.contribution)
  }
}
