// What each of the rules that state/enforced.stet names tests. A rule compares the State before a
// change with the one after it, and looks only at the rows that differ.
import email { Email }
import server/saved_state { Tx }
import ./roles { Role }
import ./rows { Check, Job, Position, Request }
import ./state { State }

// ## People

pub fn only_own_details(before: State, after: State, tx: Tx) -> Bool {
  tx.role >= Role.admin.rank()
    or after.accounts.all_changes(before.accounts, (id, _, _) => id == tx.user_id)
}

pub fn emails_are_fixed(before: State, after: State) -> Bool {
  after.accounts.all_changes(before.accounts, (_, old_account, new_account) => {
    (some(was), some(now)) = (old_account, new_account) else return true
    was.email == now.email
  })
}

// An invitation is an admin's change, and the one that adds the first admin is that admin's own.
pub fn joined_when_asked(before: State, after: State, tx: Tx) -> Bool {
  tx.role >= Role.admin.rank()
    or after.accounts.all_new_values(
      before.accounts,
      account => account.email,
      email => before.has_asked(email),
    )
}

// A member's name is the address that they sign in with, once they've shown that it's theirs.
pub fn emails_are_sign_in_names(before: State, after: State, tx: Tx) -> Bool {
  after.accounts.all_changes(before.accounts, (id, old_account, new_account) => {
    (none, some(added)) = (old_account, new_account) else return true
    tx.members.get(id) is some(member) and Email.read(member.name) == added.email
  })
}

// ## Checks

pub fn opened_by_recruiter(before: State, after: State, tx: Tx) -> Bool {
  after.checks.all_new_values(
    before.checks,
    check => check.recruiter_id,
    id => { id == tx.user_id and tx.role >= Role.recruiter.rank() },
  )
}

pub fn parties_are_fixed(before: State, after: State) -> Bool {
  after.checks.all_changes(before.checks, (_, old_check, new_check) => {
    (some(was), some(now)) = (old_check, new_check) else return true
    was.recruiter_id == now.recruiter_id and was.candidate == now.candidate
  })
}

pub fn nobody_checks_themselves(before: State, after: State) -> Bool {
  after.checks.all_changes(before.checks, (_, old_check, new_check) => {
    (none, some(added)) = (old_check, new_check) else return true
    not after.has_email(added.recruiter_id, added.candidate.email)
  })
}

// All that anyone else can do to a check is send their own history.
pub fn run_by_recruiter(before: State, after: State, tx: Tx) -> Bool {
  after.checks.all_changes(before.checks, (id, old_check, new_check) => {
    was = old_check else return true
    is_its_recruiter(was, tx)
      or (is_writing_history(before, tx, id) and new_check == Check { ..was, history: :sent })
  })
}

fn is_its_recruiter(check: Check, tx: Tx) -> Bool {
  check.recruiter_id == tx.user_id and tx.role >= Role.recruiter.rank()
}

// A closed check can only be reopened or deleted. The rules for its other rows ask if it's open.
pub fn closed_checks_are_fixed(before: State, after: State) -> Bool {
  after.checks.all_changes(before.checks, (_, old_check, new_check) => {
    was = old_check else return true
    now = new_check else return was.is_closed
    not was.is_closed or now == Check { ..was, is_closed: now.is_closed }
  })
}

// Sending fixes a history, and tells the recruiter that the candidate stands by it.
pub fn sent_by_candidate(before: State, after: State, tx: Tx) -> Bool {
  after.checks.all_changes(before.checks, (id, old_check, new_check) => {
    new_check?.history != :sent or old_check?.history == :sent or is_writing_history(before, tx, id)
  })
}

// ## Positions

pub fn written_by_candidate(before: State, after: State, tx: Tx) -> Bool {
  after.positions.all_old_rows(
    before.positions,
    was => is_writing_history(before, tx, was.check_id) or not after.checks.has(was.check_id),
  )
    and after.positions.all_new_values(
      before.positions,
      position => position.check_id,
      id => is_writing_history(before, tx, id),
    )
}

fn is_writing_history(db: State, tx: Tx, check_id: Str) -> Bool {
  check = db.checks.get(check_id) else return false
  db.has_email(tx.user_id, check.candidate.email)
    and check.history is not :sent
    and not check.is_closed
}

pub fn positions_are_past(before: State, after: State, tx: Tx) -> Bool {
  after.positions.all_new_values(
    before.positions,
    position => position.job.dates,
    dates => not dates.reach_future(tx.now),
  )
}

pub fn asked_positions_stay(before: State, after: State) -> Bool {
  after.positions.all_changes(before.positions, (id, old_position, new_position) => {
    was = old_position else return true
    if not before.is_asked_about(id) { return true }
    now = new_position else return not after.checks.has(was.check_id)
    now == Position { ..was, job: Job { ..was.job, dates: now.job.dates } }
  })
}

// ## Sendings

pub fn sent_histories_are_kept(before: State, after: State) -> Bool {
  after.checks.all_changes(before.checks, (id, _, _) => {
    not is_sent_back(before, after, id)
      or after.sendings.get((id, before.sendings.count_under(id)))?.jobs == before.jobs_in(id)
  })
}

// The only one that can be added is the one that `sent_histories_are_kept` asks for.
pub fn sendings_are_fixed(before: State, after: State) -> Bool {
  after.sendings.all_changes(before.sendings, ((id, number), old_sending, new_sending) => {
    if old_sending is not none { return new_sending is none and not after.checks.has(id) }
    is_sent_back(before, after, id) and number == before.sendings.count_under(id)
  })
}

fn is_sent_back(before: State, after: State, check_id: Str) -> Bool {
  before.checks.get(check_id)?.history == :sent
    and after.checks.get(check_id) is some(now)
    and now.history is not :sent
}

// ## Suggestions

pub fn suggested_by_candidate(before: State, after: State, tx: Tx) -> Bool {
  after.suggestions.all_old_rows(
    before.suggestions,
    was => is_open_to_candidate(before, tx, was.check_id) or not after.checks.has(was.check_id),
  )
    and after.suggestions.all_new_values(
      before.suggestions,
      suggestion => suggestion.check_id,
      id => is_open_to_candidate(before, tx, id),
    )
}

fn is_open_to_candidate(db: State, tx: Tx, check_id: Str) -> Bool {
  check = db.checks.get(check_id) else return false
  db.has_email(tx.user_id, check.candidate.email) and not check.is_closed
}

pub fn suggestions_are_outsiders(before: State, after: State) -> Bool {
  after.suggestions.all_changes(before.suggestions, (_, old_suggestion, new_suggestion) => {
    (none, some(added)) = (old_suggestion, new_suggestion) else return true
    is_outsider(after, added.check_id, added.person.email)
  })
}

pub fn asked_suggestions_stay(before: State, after: State) -> Bool {
  after.suggestions.all_changes(before.suggestions, (_, old_suggestion, new_suggestion) => {
    was = old_suggestion else return true
    new_suggestion is none
      and (not before.has_request(was.position_id, was.person.email)
        or not after.checks.has(was.check_id))
  })
}

pub fn names_are_asked_and_answered(before: State, after: State, tx: Tx) -> Bool {
  after.names_wanted.all_changes(before.names_wanted, ((check_id, id), old_row, new_row) => {
    now = new_row else return not after.positions.has(id) or not after.checks.has(check_id)
    if now.answer is not :waiting {
      return is_open_to_candidate(before, tx, check_id) and old_row?.asked_at == now.asked_at
    }

    is_running_check(before, tx, check_id)
      and before.checks.get(check_id)?.history == :sent
      and now.asked_at == tx.now
      and not (old_row is some(was) and tx.now - was.asked_at < 24h)
  })
}

pub fn news_is_from_candidate(before: State, after: State, tx: Tx) -> Bool {
  after.last_news.all_changes(before.last_news, (id, _, saved) => {
    if saved is none { not after.checks.has(id) } else { is_open_to_candidate(before, tx, id) }
  })
}

// ## Holds

// The rest of what makes a hold, its positions and its suggestions, is the candidate's too.
pub fn ticked_by_candidate(before: State, after: State, tx: Tx) -> Bool {
  after.ticks.all_changes(before.ticks, ((check_id, _), _, saved) => {
    is_open_to_candidate(before, tx, check_id) or (saved is none and not after.checks.has(check_id))
  })
}

// A reminder is an edit to its request.
pub fn holds_are_respected(before: State, after: State) -> Bool {
  after.requests.all_changes(before.requests, (_, _, saved) => {
    request = saved else return true
    before.hold_against(request) is none
  })
}

// ## Referees

// All that anyone else can do to a request is record their reminder, as its candidate.
pub fn asked_by_recruiter(before: State, after: State, tx: Tx) -> Bool {
  after.requests.all_changes(before.requests, (_, old_request, new_request) => {
    was = old_request else return true
    is_running_check(before, tx, was.check_id)
      or not after.checks.has(was.check_id)
      or (is_open_to_candidate(before, tx, was.check_id)
        and new_request == Request { ..was, candidate_reminded_at: tx.now })
  })
    and after.requests.all_new_values(
      before.requests,
      request => request.check_id,
      id => is_running_check(before, tx, id),
    )
}

fn is_running_check(db: State, tx: Tx, check_id: Str) -> Bool {
  db.checks.get(check_id) is some(check) and is_its_recruiter(check, tx) and not check.is_closed
}

pub fn referees_are_outsiders(before: State, after: State) -> Bool {
  after.requests.all_changes(before.requests, (_, old_request, new_request) => {
    (none, some(added)) = (old_request, new_request) else return true
    is_outsider(after, added.check_id, added.referee.email)
  })
}

fn is_outsider(db: State, check_id: Str, email: Email) -> Bool {
  check = db.checks.get(check_id) else return false
  email != check.candidate.email and not db.has_email(check.recruiter_id, email)
}

pub fn requests_are_fixed(before: State, after: State) -> Bool {
  after.requests.all_changes(before.requests, (_, old_request, new_request) => {
    (some(was), some(now)) = (old_request, new_request) else return true
    was.check_id == now.check_id
      and was.position_id == now.position_id
      and was.referee == now.referee
  })
}

// Whatever decides the marks, a report mustn't pass off the candidate's pick as independent.
pub fn picks_are_not_independent(before: State, after: State) -> Bool {
  after.requests.all_changes(before.requests, (_, old_request, new_request) => {
    (none, some(added)) = (old_request, new_request) else return true
    if added.origin != :independent { return true }
    in_report = after.requests.all_with_key(it => it.check, added.check_id).values()
    in_report.all(it => it.referee.email != added.referee.email or it.origin != :suggested)
  })
}

pub fn marks_are_true(before: State, after: State) -> Bool {
  after.requests.all_changes(before.requests, (_, old_request, new_request) => {
    now = new_request else return true
    if old_request is some(was) { return now.origin == was.origin }
    is_suggested = not before.where_suggested(now.check_id, now.referee.email).is_empty()
      or before.is_marked_suggested(now.check_id, now.referee.email)
    if is_suggested { now.origin == :suggested } else { now.origin == :independent }
  })
}

// Nobody can clear the time either, or put it back, to allow another reminder sooner.
pub fn reminded_by_candidate(before: State, after: State, tx: Tx) -> Bool {
  after.requests.all_changes(before.requests, (_, old_request, new_request) => {
    now = new_request else return true
    was = old_request else return now.candidate_reminded_at is none
    if now.candidate_reminded_at == was.candidate_reminded_at { return true }
    is_open_to_candidate(before, tx, was.check_id)
      and now.candidate_reminded_at == tx.now
      and not (was.candidate_reminded_at is some(last) and tx.now - last < 72h)
  })
}

// ## Replies

pub fn written_by_referee(before: State, after: State, tx: Tx) -> Bool {
  after.references.all_changes(
    before.references,
    (id, _, saved) => saved is none or is_replying(before, tx, id),
  )
    and after.declines.all_changes(
      before.declines,
      (id, _, saved) => saved is none or is_replying(before, tx, id),
    )
}

fn is_replying(db: State, tx: Tx, request_id: Str) -> Bool {
  request = db.requests.get(request_id) else return false
  db.has_email(tx.user_id, request.referee.email)
    and db.checks.get(request.check_id)?.is_closed == false
}

// A reply could be lost by removing it, or by removing its request. A reference replaces a decline.
pub fn replies_stay(before: State, after: State) -> Bool {
  after.references.all_changes(
    before.references,
    (id, _, saved) => saved is not none or is_check_deleted(before, after, id),
  )
    and after.declines.all_changes(
      before.declines,
      (id, _, _) => after.has_reply(id) or is_check_deleted(before, after, id),
    )
    and after.requests.all_changes(
      before.requests,
      (id, _, saved) => saved is not none
        or not before.has_reply(id)
        or is_check_deleted(before, after, id),
    )
}

fn is_check_deleted(before: State, after: State, request_id: Str) -> Bool {
  before.requests.get(request_id) is some(request) and not after.checks.has(request.check_id)
}

// ## Invariants

pub fn new_rows_have_parents(before: State, after: State) -> Bool {
  after.positions.all_new_values(before.positions, row => row.check_id, id => after.checks.has(id))
    and after.requests.all_new_values(
      before.requests,
      row => (row.position_id, row.check_id),
      ids => after.positions.get(ids.0)?.check_id == ids.1,
    )
    and after.suggestions.all_new_values(
      before.suggestions,
      row => (row.position_id, row.check_id),
      ids => after.positions.get(ids.0)?.check_id == ids.1,
    )
    and after.ticks.all_changes(
      before.ticks,
      ((check_id, id), _, saved) => saved is none or after.positions.get(id)?.check_id == check_id,
    )
    and after.names_wanted.all_changes(
      before.names_wanted,
      ((check_id, id), _, saved) => saved is none or after.positions.get(id)?.check_id == check_id,
    )
    and after.last_news.all_changes(
      before.last_news,
      (id, _, saved) => saved is none or after.checks.has(id),
    )
    and after.sendings.all_changes(
      before.sendings,
      ((id, _), _, saved) => saved is none or after.checks.has(id),
    )
    and after.references.all_changes(
      before.references,
      (id, _, saved) => saved is none or after.requests.has(id),
    )
    and after.declines.all_changes(
      before.declines,
      (id, _, saved) => saved is none or after.requests.has(id),
    )
}

pub fn nothing_is_left_behind(before: State, after: State) -> Bool {
  after.checks.all_changes(
    before.checks,
    (id, _, saved) => saved is not none
      or (after.positions.count_by(it => it.check, id) == 0
        and not after.last_news.has(id)
        and after.sendings.count_under(id) == 0),
  )
    and after.positions.all_changes(before.positions, (id, old_position, new_position) => {
      (some(was), none) = (old_position, new_position) else return true
      not after.is_asked_about(id)
        and after.suggestions.count_by(it => it.position, id) == 0
        and not after.ticks.has((was.check_id, id))
        and not after.names_wanted.has((was.check_id, id))
    })
    and after.requests.all_changes(
      before.requests,
      (id, _, saved) => saved is not none or not after.has_reply(id),
    )
}
