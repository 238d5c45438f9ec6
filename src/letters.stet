// What each notice says. A function here returns none if there's no longer anything to say.
import email { Email }
import ../share/words { isolated, position_label }
import ./account
import ./rows { Check, Position }
import ./state { State }

// A letter ends with a link to /screen/id.
pub data Letter { recruiter_id: Text, to: Email, subject: Text, text: Text, screen: Text, id: Text }

const how_to_sign_in = "Open this link, and sign in or create an account with this email address:"

pub fn history_wanted(db: State, check_id: Str) -> Letter? {
  saved = try db.checks.get(check_id)
  if not saved.awaits_history() { return none }

  recruiter = account.name_of(db, saved.recruiter_id)
  verb = if saved.history is :unsent { "enter" } else { "correct" }
  Letter {
    recruiter_id: saved.recruiter_id,
    to: saved.candidate.email,
    subject: "Please {verb} your work history",
    text: """
      {isolated(recruiter)} is checking your references for {isolated(saved.vacancy)}.
      Please {verb} your work history.

      {how_to_sign_in}
      """,
    screen: "history",
    id: check_id,
  }
}

pub fn names_wanted(db: State, position_id: Str) -> Letter? {
  Position { check_id, job } = try db.positions.get(position_id)
  saved = try db.checks.get(check_id)
  wanted = try db.names_wanted.get((check_id, position_id))
  if saved.is_closed or wanted.answer is not :waiting { return none }

  recruiter = account.name_of(db, saved.recruiter_id)
  Letter {
    recruiter_id: saved.recruiter_id,
    to: saved.candidate.email,
    subject: "Please suggest referees for {position_label(job.title, job.employer)}",
    text: """
      {isolated(recruiter)} is checking your references for {isolated(saved.vacancy)}.
      Please suggest referees for your time as {position_label(job.title, job.employer)}.

      {how_to_sign_in}
      """,
    screen: "history",
    id: check_id,
  }
}

pub fn reference_wanted(db: State, request_id: Str) -> Letter? {
  request = try db.requests.get(request_id)
  saved = try db.checks.get(request.check_id)
  if saved.is_closed or db.has_reply(request_id) { return none }

  // An email can wait for days if the relay is down, and a hold may have begun meanwhile.
  if db.hold_against(request) is not none { return none }

  (recruiter, candidate) = (account.name_of(db, saved.recruiter_id), saved.candidate.name)
  position = try db.positions.get(request.position_id)
  Letter {
    recruiter_id: saved.recruiter_id,
    to: request.referee.email,
    subject: "Would you give a reference for {isolated(candidate)}?",
    text: """
      {isolated(recruiter)} would like a reference for {isolated(candidate)}'s time at {isolated(position.job.employer)}.
      {isolated(candidate)} will see whether you've answered, but never what you said.

      {how_to_sign_in}
      """,
    screen: "references",
    id: request_id,
  }
}

pub fn history_sent(db: State, check_id: Str) -> Letter? {
  saved = try db.checks.get(check_id)
  to_recruiter(db, check_id, saved, "{isolated(saved.candidate.name)} has sent their work history")
}

pub fn referee_news(db: State, check_id: Str) -> Letter? {
  saved = try db.checks.get(check_id)
  to_recruiter(db, check_id, saved, "{isolated(saved.candidate.name)} has news about referees")
}

pub fn reply_arrived(db: State, request_id: Str) -> Letter? {
  request = try db.requests.get(request_id)
  saved = try db.checks.get(request.check_id)
  news = "{isolated(request.referee.name)} has replied about {isolated(saved.candidate.name)}"
  to_recruiter(db, request.check_id, saved, news)
}

fn to_recruiter(db: State, check_id: Str, saved: Check, news: Str) -> Letter? {
  Letter {
    recruiter_id: saved.recruiter_id,
    to: (try db.accounts.get(saved.recruiter_id)).email,
    subject: news,
    text: "{news}.",
    screen: "checks",
    id: check_id,
  }
}
