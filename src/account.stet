// Signing in, and a user's own account.
import calls { Edit }
import server/backend { Password, Session, Tx, User }
import ./roles { Role }
import ./state { database, State }
import ./texts

pub type UserName = texts.Name

pub fn name_of(db: State, user_id: Str) -> Text { db.names.get(user_id) else "" }

export query my_name(user: User, db: State) -> UserName { own_name(db, user.id) }

fn own_name(db: State, user_id: Str) -> UserName {
  db.names.get(user_id) else panic("every account has a name")
}

export mutation rename(edit db: State, edit tx: Tx, change: Edit<UserName>) -> UserName {
  name = change.over(own_name(db, tx.user_id))
  save_name(edit db, tx.user_id, name)
  name
}

pub fn save_name(edit db: State, user_id: Str, name: UserName) {
  texts.check_name(:member, name, db.names.get(user_id), () => other_names(db, user_id))
  db.names.put(user_id, name)
}

// Someone who has been disabled keeps their name, since the history still shows it.
pub fn other_names(db: State, user_id: Str) -> List<UserName> {
  db.names.all().to_list().filter_map(((id, name)) => if id != user_id { name } else { none })
}

export query is_coordinator(user: User) -> Bool { user.role >= Role.coordinator.rank() }
export query is_admin(user: User) -> Bool { user.role >= Role.admin.rank() }

// People only get in by invitation. The page never calls this, which is here to tell that to anyone
// who does.
export mutation join(name: UserName, email: Text, password: Password, code: Text?) by anyone {
  // If it didn't take these, a call that has them would be refused as out of date instead.
  _ = (name, email, password, code)
  fail calls.forbidden("You need an invitation to join.")
}

export mutation sign_in(edit session: Session, email: Text, password: Password) by anyone {
  safe to repeat

  backend.sign_in(edit session, email, password, database)
}

export mutation change_password(
  edit session: Session,
  user: User,
  old_password: Password,
  new_password: Password,
) {
  backend.change_password(edit session, user, old_password, new_password, database, (_, _) => {})
}
