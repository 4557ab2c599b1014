// Signing in, and a person's own account. Nobody joins without an invitation (people.stet).
import calls { Edit }
import server/backend { Password, Session, Tx, User }
import ./naming
import ./state { database, State, UserName }

export mutation sign_in(edit session: Session, email: Text, password: Password) by anyone {
  safe to repeat

  backend.sign_in(edit session, email, password, database)
}

export mutation change_password(
  edit session: Session,
  user: User,
  old_password: Password,
  new_password: Password,
) {
  backend.change_password(edit session, user, old_password, new_password, database, (_, _) => {})
}

export mutation rename(user: User, edit db: State, edit tx: Tx, name: Edit<UserName>) -> UserName {
  chosen = name.over(db.names.get(user.id) else panic("every account has a name"))
  change_name(edit db, edit tx, user.id, chosen)
}

// For someone who already has a name, so that a new one goes in the activity.
pub fn change_name(edit db: State, edit tx: Tx, id: Str, typed: UserName) -> UserName {
  was = db.name_of(id)
  name = set_name(edit db, id, typed)
  if name != was { db.add_account_notice(edit tx, id, :renamed(was, name)) }
  name
}

// Returns the name as it's saved, without any stray spaces.
pub fn set_name(edit db: State, id: Str, typed: UserName) -> UserName {
  name: UserName = naming.single_spaced(typed)
  if not naming.is_visible(name) {
    fail calls.invalid("That name has a hidden character in it. Type it afresh.", field: "name")
  }

  if db.is_name_taken(id, name) {
    fail calls.invalid("Someone on the team already has that name.", field: "name")
  }

  db.names.put(id, name)
  name
}
