// Joining, signing in, and a user's own account.
import email { Email }
import server/backend { Password, Session, User }
import ../share/direction { DirectionSafe }
import ./account_mail
import ./family
import ./naming
import ./state { Account, database, State }

pub type UserName = family.Name

// Anyone can join under any name, so only the address says who an executor is.
pub data Executor { name: DirectionSafe, key address: Text }

pub spec fn describes(db: State, shown: Executor, user_id: Str) -> Bool {
  db.accounts.row(user_id) is some(own)
    and Str(shown.name) == own.name
    and shown.address == own.email
}

pub fn as_executor(db: State, user_id: Str) -> Executor {
  claim describes(db, result, user_id)

  Account { name, email } = db.account(user_id)
  Executor { name: DirectionSafe(name), address: email }
}

export query my_name(user: User, db: State) -> DirectionSafe {
  DirectionSafe(db.account(user.id).name)
}

export query my_email(user: User, db: State) -> Text { db.account(user.id).email }

// The page calls this twice: the first call mails a code, and the second brings it. Without that, a
// stranger could take someone's address, and read the estates to which it's admitted. The
// function that's passed last runs in the transaction that adds the user.
export mutation join(
  edit session: Session,
  name: UserName,
  email: Email,
  password: Password,
  code: Text?,
) by anyone {
  safe to repeat

  account_mail.check_can_send()
  naming.check_shows(name)
  backend.sign_up_with_code(edit session, "{email}", password, code, database, (draft, user) => {
    draft.state.accounts.insert(user.id, Account { name, email: user.name.lower_ascii() })
  })
}

export mutation sign_in(edit session: Session, email: Text, password: Password) by anyone {
  safe to repeat

  backend.sign_in(edit session, email, password, database)
}

export mutation change_password(
  edit session: Session,
  user: User,
  old_password: Password,
  new_password: Password,
) {
  backend.change_password(edit session, user, old_password, new_password, database, (_, _) => {})
}
