// A candidate keeps the recruiter away from an employer, who may not know that they're leaving.
import calls
import server/backend { Tx, User }
import ../share/words
import ./access
import ./news
import ./rows { Request, Tick }
import ./state { State }

export mutation set_ticked(
  user: User,
  edit db: State,
  edit tx: Tx,
  position_id: Text,
  is_ticked: Bool,
) {
  (own, _) = access.position_of_candidate(db, user, position_id)
  rows.refuse_if_closed(own.check.is_closed)
  key = (own.id, position_id)
  if is_ticked {
    db.ticks.put(key, Tick {})
  } else if db.ticks.has(key) {
    db.ticks.remove(key)
    news.announce(edit db, edit tx, own)
  }
}

pub fn refuse_if_held(db: State, own: access.AsRecruiter, request: Request) {
  if db.hold_against(request) is some(employer) {
    fail calls.invalid(words.hold_message(own.check.candidate.name, employer))
  }
}
