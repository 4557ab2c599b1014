// Who may see and do what. Saved entries are private, so queries and mutations get them from these
// functions, and don't test the user themselves.
import calls
import server/backend { User }
import server/private_rows { Private }
import ./entry { Entry }
import ./state { State }
import ./roles

// Returns none if the user may not see this row.
pub fn read<T>(user: User, stored: Private<T>) -> read T? {
  from stored

  claim (result is not none) == (roles.is_founder(user.role) or stored.owner == user.id)

  owner = if roles.is_founder(user.role) { stored.owner } else { user.id }
  stored.read(private_rows.read_as(owner))
}

pub fn entry(db: State, user: User, id: Str) -> Entry {
  if db.entries.get(id) is some(stored) and read(user, stored) is some(found) { return found }
  fail calls.not_found("There's no such entry. It may have been deleted.")
}

pub fn check_may_log(user: User) {
  if not roles.is_founder(user.role) { fail calls.forbidden(only_founders) }
}

const only_founders = "Only a founder can do that."
