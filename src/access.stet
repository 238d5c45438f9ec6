// Who may see and do what. Queries and mutations get their rows from these functions, and don't
// test the user themselves.
import calls
import server/backend { User }
import ./roles { Role }
import ./state { Account, Check, State }

pub fn is_admin(user: User) -> Bool { user.role >= Role.admin.rank() }

pub fn own_account(db: State, user: User) -> Account {
  db.accounts.get(user.id) else panic("joining saves an account")
}

// ## Recruiters

pub fn is_recruiter(user: User) -> Bool { user.role >= Role.recruiter.rank() }

pub fn require_recruiter(user: User) {
  if not is_recruiter(user) { fail calls.forbidden("Only a recruiter can do that.") }
}

// The checks that the user has opened, with their ids, oldest first.
pub fn checks_of_recruiter(db: State, user: User) -> List<(Text, Check)> {
  require_recruiter(user)
  db.checks.all_with_key(it => it.recruiter, user.id).to_list()
}
