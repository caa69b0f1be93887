// Signing in, and a user's own account. Nobody joins by themselves: see people.stet.
import server/backend { Password, Session, User }
import ./state { database }

export mutation sign_in(edit session: Session, email: Text, password: Password) by anyone {
  safe to repeat

  backend.sign_in(edit session, email, password, database)
}

export mutation change_password(
  edit session: Session,
  user: User,
  old_password: Password,
  new_password: Password,
) {
  backend.change_password(edit session, user, old_password, new_password, database, (_, _) => {})
}

// Only the open form for an answer shows this, since it names whoever takes a screenshot.
export query address(user: User) -> Text {
  database.members().get(user.id)?.name else panic("a caller has an account")
}
