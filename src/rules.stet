// What each of the rules in `State.rules` tests. A rule compares the State before a change with the
// one after it, and looks only at the rows that differ.
import server/saved_state { Tx }
import ./roles { Role }
import ./state { State }

// ## People

pub fn only_own_details(before: State, after: State, tx: Tx) -> Bool {
  tx.role >= Role.admin.rank()
    or after.names.all_changes(before.names, (id, _, _) => id == tx.user_id)
}

// ## Checks

pub fn opened_by_recruiter(before: State, after: State, tx: Tx) -> Bool {
  after.checks.all_new_values(
    before.checks,
    check => check.recruiter_id,
    id => { id == tx.user_id and tx.role >= Role.recruiter.rank() },
  )
}

pub fn parties_are_fixed(before: State, after: State) -> Bool {
  after.checks.all_changes(before.checks, (_, old_check, new_check) => {
    (some(was), some(now)) = (old_check, new_check) else return true
    was.recruiter_id == now.recruiter_id and was.candidate == now.candidate
  })
}
