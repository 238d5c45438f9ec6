// A candidate suggests referees, whether or not their history is sent.
import calls
import email { Email }
import server/backend { Tx, User }
import ../share/ratings { Relationship }
import ../share/words { Contact, isolated }
import ./access { AsCandidate }
import ./news
import ./rows { Suggestion }
import ./state { State }

const max_suggestions = 10

// Returns the new suggestion's id.
export mutation add(
  user: User,
  edit db: State,
  edit tx: Tx,
  position_id: Text,
  person: Contact,
  relationship: Relationship,
) -> Text {
  (own, _) = access.position_of_candidate(db, user, position_id)
  rows.refuse_if_closed(own.check.is_closed)
  if objection_to(db, own, position_id, person.email) is some(reason) {
    fail calls.invalid(reason, field: "person.email")
  }

  id = tx.new_id()
  db.suggestions.insert(id, Suggestion { check_id: own.id, position_id, person, relationship })
  _ = db.names_wanted.update((own.id, position_id), wanted => { wanted.answer = :suggested })
  news.announce(edit db, edit tx, own)
  id
}

fn objection_to(db: State, own: AsCandidate, position_id: Str, email: Email) -> Text? {
  if email == own.check.candidate.email { return "You can't be your own referee." }
  if db.has_email(own.check.recruiter_id, email) { return "Your recruiter can't be your referee." }

  suggested = db.suggestions.all_with_key(it => it.position, position_id).values()
  if suggested.any(it => it.person.email == email) {
    return "You've already suggested them for this position."
  }

  if db.has_request(position_id, email) { return "They've already been asked about this position." }
  if suggested.size >= max_suggestions {
    return "You can suggest up to {max_suggestions} people for a position."
  }

  none
}

export mutation remove(user: User, edit db: State, id: Text) {
  (own, suggestion) = access.suggestion_of_candidate(db, user, id)
  rows.refuse_if_closed(own.check.is_closed)
  if db.has_request(suggestion.position_id, suggestion.person.email) {
    fail calls.invalid(
      "{isolated(suggestion.person.name)} has been asked, so the suggestion stays."
    )
  }

  db.suggestions.remove(id)
}
