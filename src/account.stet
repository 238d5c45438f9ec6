// Joining, signing in, and a user's own account.
import calls { Edit }
import email { Email }
import server/backend { Password, Session, User }
import ../share/words { Name }
import ./access
import ./account_mail
import ./rows { Account }
import ./state { database, State }

pub fn name_of(db: State, user_id: Str) -> Text { db.accounts.get(user_id)?.name else "" }

pub data Me { name: Name, email: Email, is_recruiter: Bool, is_admin: Bool }

export query me(user: User, db: State) -> Me {
  Account { name, email } = access.own_account(db, user)
  Me { name, email, is_recruiter: access.is_recruiter(user), is_admin: access.is_admin(user) }
}

// The page calls this twice: the first call mails a code, and the second brings it. Without that, a
// stranger could take someone's address, and be shown what that person was asked for. The
// function that's passed last runs in the transaction that adds the user. It can refuse them or
// save rows.
export mutation join(
  edit session: Session,
  name: Name,
  email: Email,
  password: Password,
  code: Text?,
) by anyone {
  safe to repeat

  account_mail.check_can_send()
  backend.sign_up_with_code(edit session, "{email}", password, code, database, (draft, user) => {
    access.require_asked(draft.state, email)
    draft.state.accounts.insert(user.id, Account { name, email })
  })
}

export mutation sign_in(edit session: Session, email: Text, password: Password) by anyone {
  safe to repeat

  backend.sign_in(edit session, email, password, database)
}

// Candidates and referees are told a recruiter's name, and the first admin starts out as "Admin".
export mutation rename(user: User, edit db: State, name: Edit<Name>) -> Name {
  var saved = access.own_account(db, user)
  saved.name = name.over(saved.name)
  db.accounts.put(user.id, saved)
  saved.name
}

export mutation change_password(
  edit session: Session,
  user: User,
  old_password: Password,
  new_password: Password,
) {
  backend.change_password(edit session, user, old_password, new_password, database, (_, _) => {})
}
