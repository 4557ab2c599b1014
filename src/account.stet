// Signing in, and a person's own account. Nobody joins without an invitation (people.stet).
import calls { Edit }
import unicode
import server/backend { Password, Session, User }
import ./state { database, State, UserName }

export mutation sign_in(edit session: Session, email: Text, password: Password) by anyone {
  safe to repeat

  backend.sign_in(edit session, email, password, database)
}

export mutation change_password(
  edit session: Session,
  user: User,
  old_password: Password,
  new_password: Password,
) {
  backend.change_password(edit session, user, old_password, new_password, database, (_, _) => {})
}

export mutation rename(user: User, edit db: State, name: Edit<UserName>) -> UserName {
  chosen = name.over(db.names.get(user.id) else panic("every account has a name"))
  set_name(edit db, user.id, chosen)
  chosen
}

// Entries and vouches are shown by name, so two people can't share one.
pub fn set_name(edit db: State, id: Str, name: UserName) {
  for row in db.names.all() {
    if row.key() != id and unicode.name_key(row.value()) == unicode.name_key(name) {
      fail calls.invalid("Someone on the team already has that name.", field: "name")
    }
  }

  db.names.put(id, name)
}
