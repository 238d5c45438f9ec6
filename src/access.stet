// Who may see and do what. Queries and mutations get their rows from these functions, and don't
// test the user themselves.
import calls
import email { Email }
import error
import server/backend { User }
import server/private_rows
import ../share/joining
import ./roles { Role }
import ./rows { Account, Check, Position, Reference, Request, Sending, Suggestion }
import ./state { State }

// A stranger gets the same answer whether or not a row exists.
const no_check = "That check has been deleted, or is for another account."
const no_position = "That position is no longer in the history."
const no_request = "That request has been withdrawn, or is for another account."
const no_suggestion = "That suggestion has been removed."
const only_recruiters = "Only a recruiter can do that."

// ## The rules
// These only serve claims, and go by the saved rows alone.

pub spec fn runs_check(db: State, user: User, check_id: Str) -> Bool {
  db.checks.row(check_id)?.recruiter_id == user.id and user.role >= Role.recruiter.rank()
}

pub spec fn is_candidate(db: State, user: User, check_id: Str) -> Bool {
  db.checks.row(check_id) is some(check)
    and db.accounts.row(user.id)?.email == check.candidate.email
}

pub spec fn is_referee(db: State, user: User, request_id: Str) -> Bool {
  db.requests.row(request_id) is some(request)
    and db.accounts.row(user.id)?.email == request.referee.email
    and db.checks.row(request.check_id) is not none
    and not is_candidate(db, user, request.check_id)
}

pub spec fn is_about(db: State, request_id: Str, check_id: Str, position_id: Str) -> Bool {
  db.requests.row(request_id) is some(request)
    and request.check_id == check_id
    and request.position_id == position_id
}

// How someone is turned away from a recruiter's rows. It can't depend on what's saved.
pub spec fn refusal_for(user: User, message: Str) -> calls.CallError {
  if is_recruiter(user) { calls.not_found(message) } else { calls.forbidden(only_recruiters) }
}

pub spec fn saved_reply(db: State, request_id: Str) -> Reply {
  if db.references.row(request_id) is some(row)
      and row.read(private_rows.read_as(row.owner)) is some(given) {
    return :given(given.reference, given.given_at)
  }

  if db.declines.row(request_id) is some(row)
      and row.read(private_rows.read_as(row.owner)) is some(declined) {
    return :declined(declined.reason)
  }

  :waiting
}

// ## Accounts

pub fn is_admin(user: User) -> Bool { user.role >= Role.admin.rank() }

pub fn own_account(db: State, user: User) -> Account {
  db.accounts.get(user.id) else panic("joining saves an account")
}

// Only call this once someone has shown that the address is theirs, or an employer could find out
// who is looking for a job.
pub fn require_asked(db: State, email: Email) {
  if not db.has_asked(email) {
    fail error.forbidden(
      "Nobody has asked this address for a work history or a reference. Use the address that the request was sent to.",
      code: "{joining.not_asked}",
    )
  }
}

// ## Recruiters

pub fn is_recruiter(user: User) -> Bool { user.role >= Role.recruiter.rank() }

pub fn require_recruiter(user: User) {
  if not is_recruiter(user) { fail calls.forbidden(only_recruiters) }
}

// A check that the user runs. Only this module can make one, so a query can't skip the test.
pub check AsRecruiter { pub readonly id: Text, pub readonly check: Check }

pub fn as_recruiter(db: State, user: User, id: Str, refusal: Str = no_check) -> AsRecruiter {
  claim succeeds == runs_check(db, user, id)
  claim if fails e { e == refusal_for(user, refusal) }
  claim if succeeds { result.id == id and db.checks.row(id) == result.check }

  require_recruiter(user)
  saved = db.checks.get(id) else fail calls.not_found(refusal)
  if saved.recruiter_id != user.id { fail calls.not_found(refusal) }
  AsRecruiter { id, check: saved }
}

// Oldest first.
pub fn checks_of_recruiter(db: State, user: User, is_closed: Bool) -> List<AsRecruiter> {
  claim succeeds == (user.role >= Role.recruiter.rank())
  claim if succeeds {
    every own in result { db.checks.row(own.id) == own.check }
  }

  claim if succeeds {
    every id: Text {
      (any own in result { own.id == id })
        == (runs_check(db, user, id) and db.checks.row(id)?.is_closed == is_closed)
    }
  }

  require_recruiter(user)
  found = if is_closed {
    db.checks.all_with_key(it => it.closed_by_recruiter, user.id).to_list()
  } else {
    db.checks.all_with_key(it => it.open_by_recruiter, user.id).to_list()
  }

  found.map(((id, saved)) => AsRecruiter { id, check: saved })
}

pub fn AsRecruiter.positions(self, db: State) -> List<(Text, Position)> { positions_in(db, @id) }

// The histories that were sent back, oldest first.
pub fn AsRecruiter.sendings(self, db: State) -> List<Sending> {
  db.sendings.all().under(@id).values()
}

pub fn AsRecruiter.requests_about(self, db: State, position_id: Str) -> List<(Text, Request)> {
  requests_in(db, @id, position_id)
}

pub fn position_of_recruiter(db: State, user: User, id: Str) -> (AsRecruiter, Position) {
  claim succeeds == (db.positions.row(id) is some(row) and runs_check(db, user, row.check_id))
  claim if fails e { e == refusal_for(user, no_position) }
  claim if succeeds {
    db.positions.row(id) == result.1 and result.0.id == result.1.check_id
  }

  require_recruiter(user)
  position = db.positions.get(id) else fail calls.not_found(no_position)
  (as_recruiter(db, user, position.check_id, refusal: no_position), position)
}

pub fn request_of_recruiter(db: State, user: User, id: Str) -> (AsRecruiter, Request) {
  claim succeeds == (db.requests.row(id) is some(row) and runs_check(db, user, row.check_id))
  claim if fails e { e == refusal_for(user, no_request) }
  claim if succeeds {
    db.requests.row(id) == result.1 and result.0.id == result.1.check_id
  }

  require_recruiter(user)
  request = db.requests.get(id) else fail calls.not_found(no_request)
  (as_recruiter(db, user, request.check_id, refusal: no_request), request)
}

pub fn suggestion_of_recruiter(db: State, user: User, id: Str) -> Suggestion {
  claim succeeds == (db.suggestions.row(id) is some(row) and runs_check(db, user, row.check_id))
  claim if fails e { e == refusal_for(user, no_suggestion) }
  claim if succeeds { db.suggestions.row(id) == result }

  require_recruiter(user)
  suggestion = db.suggestions.get(id) else fail calls.not_found(no_suggestion)
  _ = as_recruiter(db, user, suggestion.check_id, refusal: no_suggestion)
  suggestion
}

// ## Candidates

pub fn checks_of_candidate(db: State, user: User) -> List<(Text, Check)> {
  claim every found in result { db.checks.row(found.0) == found.1 }
  claim every id: Text {
    (any found in result { found.0 == id }) == is_candidate(db, user, id)
  }

  db.checks.all_with_key(it => it.candidate, "{own_account(db, user).email}").to_list()
}

// A check that's about the user.
pub check AsCandidate { pub readonly id: Text, pub readonly check: Check }

pub fn as_candidate(db: State, user: User, id: Str) -> AsCandidate {
  claim succeeds == is_candidate(db, user, id)
  claim if fails e { e == calls.not_found(no_check) }
  claim if succeeds { result.id == id and db.checks.row(id) == result.check }

  find_as_candidate(db, user, id) else fail calls.not_found(no_check)
}

fn find_as_candidate(db: State, user: User, id: Str) -> AsCandidate? {
  saved = try db.checks.get(id)
  if db.has_email(user.id, saved.candidate.email) { AsCandidate { id, check: saved } } else { none }
}

pub fn AsCandidate.positions(self, db: State) -> List<(Text, Position)> { positions_in(db, @id) }

// What a candidate may know of a request. `reminded_at` is their own latest reminder.
pub data Asked { id: Text, name: Text, has_answered: Bool, reminded_at: Moment? }

pub fn AsCandidate.referees_of(self, db: State, position_id: Str) -> List<Asked> {
  requests_in(db, @id, position_id).map(((id, request)) => Asked {
    id,
    name: request.referee.name,
    has_answered: db.references.has(id),
    reminded_at: request.candidate_reminded_at,
  })
}

pub fn position_of_candidate(db: State, user: User, id: Str) -> (AsCandidate, Position) {
  claim succeeds == (db.positions.row(id) is some(row) and is_candidate(db, user, row.check_id))
  claim if fails e { e == calls.not_found(no_position) }
  claim if succeeds {
    db.positions.row(id) == result.1 and result.0.id == result.1.check_id
  }

  position = db.positions.get(id) else fail calls.not_found(no_position)
  own = find_as_candidate(db, user, position.check_id) else fail calls.not_found(no_position)
  (own, position)
}

pub fn request_of_candidate(db: State, user: User, id: Str) -> (AsCandidate, Request) {
  claim succeeds == (db.requests.row(id) is some(row) and is_candidate(db, user, row.check_id))
  claim if fails e { e == calls.not_found(no_request) }
  claim if succeeds {
    db.requests.row(id) == result.1 and result.0.id == result.1.check_id
  }

  request = db.requests.get(id) else fail calls.not_found(no_request)
  own = find_as_candidate(db, user, request.check_id) else fail calls.not_found(no_request)
  (own, request)
}

pub fn suggestion_of_candidate(db: State, user: User, id: Str) -> (AsCandidate, Suggestion) {
  claim succeeds == (db.suggestions.row(id) is some(row) and is_candidate(db, user, row.check_id))
  claim if fails e { e == calls.not_found(no_suggestion) }
  claim if succeeds {
    db.suggestions.row(id) == result.1 and result.0.id == result.1.check_id
  }

  suggestion = db.suggestions.get(id) else fail calls.not_found(no_suggestion)
  own = find_as_candidate(db, user, suggestion.check_id) else fail calls.not_found(no_suggestion)
  (own, suggestion)
}

// ## Referees

pub fn request_ids_of_referee(db: State, user: User) -> List<Text> {
  claim every id: Text {
    result.has(id)
      == (db.requests.row(id) is some(row) and db.accounts.row(user.id)?.email == row.referee.email)
  }

  db.requests.all_with_key(it => it.referee, "{own_account(db, user).email}").keys()
}

// All that a referee may know about a request that was made to them. It leaves out the position's
// dates, so that the ones they state are from their own memory.
pub check AsReferee {
  pub readonly recruiter_id: Text,
  pub readonly candidate: Text,
  pub readonly employer: Text,
  pub readonly title: Text,
  pub readonly is_closed: Bool,
  pub readonly reply: Reply,
}

pub fn as_referee(db: State, user: User, id: Str) -> AsReferee {
  claim succeeds == is_referee(db, user, id)
  claim if fails e { e == calls.not_found(no_request) }

  // All that they're told is about this request, and the reply is their own.
  claim if succeeds {
    db.requests.row(id) is some(asked)
      and db.checks.row(asked.check_id) is some(about)
      and db.positions.row(asked.position_id) is some(held)
      and result.recruiter_id == about.recruiter_id
      and result.candidate == about.candidate.name
      and result.is_closed == about.is_closed
      and result.employer == held.job.employer
      and result.title == held.job.title
      and result.reply == saved_reply(db, id)
  }

  request = db.requests.get(id) else fail calls.not_found(no_request)
  if not db.has_email(user.id, request.referee.email) { fail calls.not_found(no_request) }

  saved = db.checks.get(request.check_id) else panic("a request's check exists")
  position = db.positions.get(request.position_id) else panic("a request's position exists")
  AsReferee {
    recruiter_id: saved.recruiter_id,
    candidate: saved.candidate.name,
    employer: position.job.employer,
    title: position.job.title,
    is_closed: saved.is_closed,
    reply: reply_to(db, user, id),
  }
}

// ## Replies

pub type Reply = waiting | given(reference: Reference, at: Moment) | declined(reason: Text)

pub fn Reply.reference(self) -> Reference? {
  if self is :given(reference, _) { reference } else { none }
}

// This is the only function that can look inside a reply, as main.stet claims.
pub fn reply_to(db: State, user: User, request_id: Str) -> Reply {
  // A reply is read by its referee and by the check's recruiter, and never by the candidate.
  claim succeeds
    == (db.requests.row(request_id) is some(asked)
      and not is_candidate(db, user, asked.check_id)
      and (is_referee(db, user, request_id) or runs_check(db, user, asked.check_id)))

  // It's the reply to that request, and is only `:waiting` if there's none.
  claim if succeeds { result == saved_reply(db, request_id) }
  claim if succeeds { (result is :waiting) == not db.has_reply(request_id) }

  request = db.requests.get(request_id) else fail calls.not_found(no_request)
  if not may_read_reply(db, user, request) { fail calls.not_found(no_request) }

  if db.references.get(request_id) is some(stored) {
    given = stored.read(private_rows.read_as(stored.owner)) else never
    return :given(given.reference, given.given_at)
  }

  stored = db.declines.get(request_id) else return :waiting
  declined = stored.read(private_rows.read_as(stored.owner)) else never
  :declined(declined.reason)
}

fn may_read_reply(db: State, user: User, request: Request) -> Bool {
  saved = db.checks.get(request.check_id) else return false
  if db.has_email(user.id, saved.candidate.email) { return false }
  db.has_email(user.id, request.referee.email)
    or (saved.recruiter_id == user.id and is_recruiter(user))
}

// ## A check's rows

// Latest first, as on a résumé.
fn positions_in(db: State, check_id: Str) -> List<(Text, Position)> {
  claim every it in result { db.positions.row(it.0) == it.1 and it.1.check_id == check_id }
  claim every id: Text {
    if db.positions.row(id)?.check_id == check_id {
      any it in result { it.0 == id }
    }
  }

  claim every i, one in result {
    every j, other in result { i == j or one.0 != other.0 }
  }

  db.positions.all_with_key(it => it.check, check_id).to_list().sorted_by(((_, position)) => {
    period = position.job.dates.period()
    (-period.last, -period.first)
  })
}

// In the order that they were made.
fn requests_in(db: State, check_id: Str, position_id: Str) -> List<(Text, Request)> {
  claim every it in result {
    db.requests.row(it.0) == it.1 and is_about(db, it.0, check_id, position_id)
  }

  claim every id: Text {
    if is_about(db, id, check_id, position_id) {
      any it in result { it.0 == id }
    }
  }

  claim every i, one in result {
    every j, other in result { i == j or one.0 != other.0 }
  }

  // Callers were let into the check, and may pass any position, so this keeps to that check. Nor
  // can a proof assume that a request is in the same check as its position.
  found = db.requests.all_with_key(it => it.position, position_id).to_list()
  found.filter(((_, request)) => request.check_id == check_id)
}
