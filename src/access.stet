// Who may see and do what. Saved entries are private, so queries and mutations get them from these
// functions, and don't test the user themselves.
import calls { Seen }
import server/backend { User }
import server/private_rows { Private }
import ./entry { Entry, Version }
import ./state { State }
import ./roles

// Returns none if the user may not see this row.
pub fn read<T>(user: User, stored: Private<T>) -> read T? {
  from stored

  claim (result is not none) == (roles.is_founder(user.role) or stored.owner == user.id)

  owner = if roles.is_founder(user.role) { stored.owner } else { user.id }
  stored.read(private_rows.read_as(owner))
}

pub fn entry(db: State, user: User, id: Str) -> Entry {
  if db.entries.get(id) is some(stored) and read(user, stored) is some(found) { return found }
  fail calls.not_found("There's no such entry. It may have been deleted.")
}

pub fn check_may_log(user: User) {
  if not roles.is_founder(user.role) { fail calls.forbidden(only_founders) }
}

// `change` is editing or deleting.
pub type Action = change

// Returns why `user` may not do `action` to this entry, or none if they may. The page gets its
// buttons from this too, so it offers just what the server allows.
pub fn refusal(user: User, saved: Entry, action: Action) -> Str? {
  if not roles.is_founder(user.role) { return only_founders }
  is_own = saved.founder_id == user.id
  match action {
    :change => if is_own { none } else { "Only its own founder can change an entry." }
  }
}

pub fn allowed(user: User, saved: Entry) -> List<Action> {
  Action.all.filter(action => refusal(user, saved, action) is none)
}

pub fn entry_to(db: State, user: User, id: Str, action: Action) -> Entry {
  saved = entry(db, user, id)
  if refusal(user, saved, action) is some(reason) { fail calls.forbidden(reason) }
  saved
}

// Like `entry_to`, but also refuses if the entry has changed since the user saw it.
pub fn seen_entry(db: State, user: User, seen: Seen<Version>, action: Action) -> Entry {
  saved = entry_to(db, user, seen.value.id, action)
  seen.check_unchanged(Version { id: seen.value.id, revision: saved.revision })
  saved
}

const only_founders = "Only a founder can do that."
