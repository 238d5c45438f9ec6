// What each of the rules in `State.rules` tests. A rule compares the State before a change with the
// one after it, and looks only at the rows that differ.
import server/saved_state { Tx }
import ./roles { Role }
import ./state { State }

// ## People

pub fn only_own_details(before: State, after: State, tx: Tx) -> Bool {
  tx.role >= Role.admin.rank()
    or after.accounts.all_changes(before.accounts, (id, _, _) => id == tx.user_id)
}

pub fn emails_are_fixed(before: State, after: State) -> Bool {
  after.accounts.all_changes(before.accounts, (_, old_account, new_account) => {
    (some(was), some(now)) = (old_account, new_account) else return true
    was.email == now.email
  })
}

// ## Checks

pub fn opened_by_recruiter(before: State, after: State, tx: Tx) -> Bool {
  after.checks.all_new_values(
    before.checks,
    check => check.recruiter_id,
    id => { id == tx.user_id and tx.role >= Role.recruiter.rank() },
  )
}

pub fn parties_are_fixed(before: State, after: State) -> Bool {
  after.checks.all_changes(before.checks, (_, old_check, new_check) => {
    (some(was), some(now)) = (old_check, new_check) else return true
    was.recruiter_id == now.recruiter_id and was.candidate == now.candidate
  })
}

pub fn nobody_checks_themselves(before: State, after: State) -> Bool {
  after.checks.all_changes(before.checks, (_, old_check, new_check) => {
    (none, some(added)) = (old_check, new_check) else return true
    not after.has_email(added.recruiter_id, added.candidate.email)
  })
}
