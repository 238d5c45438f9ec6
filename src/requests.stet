// A recruiter asks referees about a candidate's positions.
import calls { Seen }
import server/backend { Tx, User }
import ../share/words { Contact }
import ./access
import ./history { Entry }
import ./holds
import ./notices
import ./rows { Origin, Request }
import ./state { State }

const max_referees = 10

// Returns the new request's id.
export mutation ask(
  user: User,
  edit db: State,
  edit tx: Tx,
  about: Seen<Entry>,
  referee: Contact,
) -> Text {
  make_request(user, edit db, edit tx, about, referee)
}

// The same, for the person in a suggestion. It's refused if the candidate has since removed that.
export mutation ask_suggested(
  user: User,
  edit db: State,
  edit tx: Tx,
  about: Seen<Entry>,
  suggestion_id: Text,
) -> Text {
  suggestion = access.suggestion_of_recruiter(db, user, suggestion_id)
  make_request(user, edit db, edit tx, about, suggestion.person)
}

fn make_request(
  user: User,
  edit db: State,
  edit tx: Tx,
  about: Seen<Entry>,
  referee: Contact,
) -> Text {
  position_id = about.value.id
  (own, position) = access.position_of_recruiter(db, user, position_id)
  own.check.require_sent()
  about.check_unchanged(Entry { id: position_id, job: position.job })
  if objection_to(db, own, position_id, referee) is some(reason) {
    fail calls.invalid(reason, field: "referee.email")
  }

  // The candidate can remove a suggestion, but not the mark that it left on another request.
  is_suggested = not db.where_suggested(own.id, referee.email).is_empty()
    or db.is_marked_suggested(own.id, referee.email)
  origin: Origin = if is_suggested { :suggested } else { :independent }
  request = Request { check_id: own.id, position_id, referee, asked_at: tx.now, origin }
  holds.refuse_if_held(db, own, request)

  id = tx.new_id()
  db.requests.insert(id, request)
  notices.queue(edit tx, :reference_wanted(id))
  id
}

fn objection_to(db: State, own: access.AsRecruiter, position_id: Str, referee: Contact) -> Text? {
  if referee.email == own.check.candidate.email { return "A candidate can't be their own referee." }
  if db.has_email(own.check.recruiter_id, referee.email) {
    return "You can't be a referee in your own check."
  }

  asked = own.requests_about(db, position_id)
  if asked.any(((_, request)) => request.referee.email == referee.email) {
    return "You've already asked them about this position."
  }

  if asked.size >= max_referees { return "A position can have up to {max_referees} referees." }
  none
}

export mutation withdraw(user: User, edit db: State, id: Text) {
  (own, request) = access.request_of_recruiter(db, user, id)
  rows.refuse_if_closed(own.check.is_closed)
  if db.has_reply(id) { fail request.already_replied() }
  db.requests.remove(id)
}
