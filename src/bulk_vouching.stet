// Vouching in one go for the entries that the ledger's search and filters find.
import extra/data_table { Query }
import server/backend { Now, Tx, User }
import ../share/contribution { Points }
import ./access
import ./copies { Twin }
import ./entry { Entry, Version }
import ./ledger
import ./state { State }
import ./vouching

pub data Subtotal { key founder_id: Text, founder: Text, entry_count: Int, points: Points }

// `entries` are the ones to vouch for, and the three numbers count those that are left.
pub data Batch {
  entries: List<Version>,
  people: List<Subtotal>,
  questioned: Int,
  possible_copies: Int,
  own: Int,
}

// People are in the order they joined.
export query preview(user: User, db: State, now: Now, query: Query) -> Batch {
  access.check_is_founder(user)
  found = judge(db, user, now).filter(it => ledger.finds(db, query, it.id, it.saved))
  ready = found.filter(it => it.verdict is :ready)
  Batch {
    entries: ready.map(it => it.version()),
    people: db.names.all()
      .to_list()
      .map(((id, name)) => subtotal(ready, id, name))
      .filter(person => person.entry_count > 0),
    questioned: found.count(it => it.verdict is :questioned),
    possible_copies: found.count(it => it.verdict is :possible_copy),
    own: found.count(it => it.verdict is :own),
  }
}

fn subtotal(ready: [Judged], founder_id: Str, founder: Str) -> Subtotal {
  theirs = ready.filter(it => it.saved.founder_id == founder_id)
  Subtotal {
    founder_id,
    founder,
    entry_count: theirs.size,
    points: theirs.sum(it => it.saved.worth()),
  }
}

// Returns how many were vouched for. `shown` is from a preview, so each entry is judged again. One
// can become a possible copy without changing.
export mutation vouch(user: User, edit db: State, edit tx: Tx, shown: List<Version>) -> Int {
  access.check_is_founder(user)
  wanted = Set.of(shown)
  ready = judge(db, user, tx.now).filter(it => it.verdict is :ready and wanted.has(it.version()))
  for it in ready { vouching.add_vouch(edit db, edit tx, user, it.id, it.saved) }
  ready.size
}

// An entry is ready for a founder's vouch, or else this is the first reason to leave it.
type Verdict = vouched | questioned | possible_copy | own | ready

data Judged { id: Text, saved: Entry, verdict: Verdict }

fn Judged.version(self) -> Version { Version { id: @id, revision: @saved.revision } }

// This goes through the whole ledger, since a search may find a copy and not its twin.
fn judge(db: State, user: User, now: Moment) -> List<Judged> {
  entries = access.entries(db, user)
  twins = copies.twins_of(entries)
  var judged = List<Judged>()
  for i, (id, saved) in entries {
    judged.push(Judged { id, saved, verdict: verdict_on(user, now, saved, twins[i]) })
  }

  judged
}

fn verdict_on(user: User, now: Moment, saved: Entry, twin: Twin?) -> Verdict {
  if saved.vouch is not none { return :vouched }
  if saved.question is not none { return :questioned }
  if twin is not none { return :possible_copy }
  if access.refusal(user, now, saved, :vouch) is none { :ready } else { :own }
}
