// A recruiter asks the candidate for more names for a position, and the candidate answers.
import calls
import server/backend { Tx, User }
import ./access
import ./news
import ./notices
import ./rows { NamesWanted }
import ./state { State }

// This takes no reason, since one could tell the candidate what a referee said.
export mutation ask(user: User, edit db: State, edit tx: Tx, position_id: Text) {
  (own, _) = access.position_of_recruiter(db, user, position_id)
  own.check.require_sent()
  key = (own.id, position_id)
  if db.names_wanted.get(key) is some(last) and tx.now - last.asked_at < 24h {
    fail calls.invalid("You've asked for names for this position in the last 24 hours.")
  }

  db.names_wanted.put(key, NamesWanted { asked_at: tx.now, answer: :waiting })
  notices.queue(edit tx, :names_wanted(position_id))
}

// The other way to answer is to add a suggestion.
export mutation have_nobody_else(user: User, edit db: State, edit tx: Tx, position_id: Text) {
  (own, _) = access.position_of_candidate(db, user, position_id)
  rows.refuse_if_closed(own.check.is_closed)
  key = (own.id, position_id)
  if db.names_wanted.get(key)?.answer != :waiting {
    fail calls.invalid("Nobody is waiting for names for this position.")
  }

  _ = db.names_wanted.update(key, wanted => { wanted.answer = :nobody_else })
  news.announce(edit db, edit tx, own)
}
