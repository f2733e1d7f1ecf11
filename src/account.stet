// Joining, signing in, and a user's own account.
import calls { Edit }
import server/backend { Password, Session, User }
import ../share/joining { anyone_may_join }
import ./access
import ./account_mail
import ./late_requests { Counted }
import ./roles { Role }
import ./state { database, State, UserName }

pub fn name_of(db: State, user_id: Str) -> Text { db.names.get(user_id) else "" }

pub data Me { name: UserName, role: Role, is_staff: Bool }

export query me(user: User, db: State) -> Me {
  name = db.names.get(user.id) else panic("a name is saved with each account")
  Me { name, role: roles.with_rank(user.role), is_staff: access.is_staff(user) }
}

export query counted_name(user: User, db: State) -> Counted<UserName> {
  Counted { content: me(user, db).name, changes: db.name_changes.get(user.id) else 0 }
}

export mutation rename(
  user: User,
  edit db: State,
  change: Edit<Counted<UserName>>,
) -> Counted<UserName> {
  was = counted_name(user, db)
  name = change.over(was).content
  if name != was.content {
    db.names.put(user.id, name)
    db.name_changes.put(user.id, was.changes + 1)
  }

  counted_name(user, db)
}

// The page calls this twice: the first call mails a code, and the second brings it. Without that, a
// stranger could take someone's address, and be given their records by staff who go by it. The
// function that's passed last runs in the transaction that adds the user. It can refuse them or
// save rows.
export mutation join(
  edit session: Session,
  name: UserName,
  email: Text,
  password: Password,
  code: Text?,
) by anyone {
  safe to repeat

  if not anyone_may_join { fail calls.forbidden("You need an invitation to join.") }
  account_mail.check_can_send()
  backend.sign_up_with_code(edit session, email, password, code, database, (draft, user) => {
    draft.state.names.insert(user.id, name)
  })
}

export mutation sign_in(edit session: Session, email: Text, password: Password) by anyone {
  safe to repeat

  backend.sign_in(edit session, email, password, database)
}

export mutation change_password(
  edit session: Session,
  user: User,
  old_password: Password,
  new_password: Password,
) {
  backend.change_password(edit session, user, old_password, new_password, database, (_, _) => {})
}
