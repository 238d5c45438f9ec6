// A recruiter opens, closes and deletes checks.
import calls
import server/backend { Tx, User }
import ../share/words { Comment, Contact, JobTitle, isolated }
import ./access
import ./notices
import ./rows { Check, Sending }
import ./state { State }
import ./tables { remove_all }

// Returns the new check's id.
export mutation open(
  user: User,
  edit db: State,
  edit tx: Tx,
  candidate: Contact,
  vacancy: JobTitle,
) -> Text {
  access.require_recruiter(user)
  if db.has_email(user.id, candidate.email) {
    fail calls.invalid("You can't check your own references.", field: "candidate.email")
  }

  id = tx.new_id()
  db.checks.insert(id, Check { recruiter_id: user.id, candidate, vacancy, opened_at: tx.now })
  notices.queue(edit tx, :history_wanted(id))
  id
}

// Lets the candidate correct their history. They're shown the note.
export mutation send_back(user: User, edit db: State, edit tx: Tx, id: Text, note: Comment) {
  saved = access.as_recruiter(db, user, id).check
  rows.refuse_if_closed(saved.is_closed)
  if saved.history is not :sent {
    fail calls.invalid("{isolated(saved.candidate.name)} can already change their history.")
  }

  db.sendings.insert((id, db.sendings.count_under(id)), Sending { jobs: db.jobs_in(id) })
  db.checks.put(id, Check { ..saved, history: :sent_back(note) })
  notices.queue(edit tx, :history_wanted(id))
}

export mutation set_closed(user: User, edit db: State, id: Text, is_closed: Bool) {
  saved = access.as_recruiter(db, user, id).check
  db.checks.put(id, Check { ..saved, is_closed })
}

export mutation delete(user: User, edit db: State, id: Text) {
  // Its positions go with it, and so does all that's about them.
  claim if succeeds {
    db.checks.row(id) is none and every key: Text {
      db.positions.row(key)?.check_id != id
        and db.suggestions.row(key)?.check_id != id
        and db.ticks.row((id, key)) is none
        and db.names_wanted.row((id, key)) is none
        and db.requests.row(key)?.check_id != id
        and ((old db).requests.row(key)?.check_id != id or not db.has_reply(key))
    }
  }

  // So does all that was ever sent.
  claim if succeeds {
    every number: Int { db.sendings.row((id, number)) is none }
  }

  if not access.as_recruiter(db, user, id).check.is_closed {
    fail calls.invalid("This check is open. Close it before you delete it.")
  }

  request_ids = db.requests.all_with_key(it => it.check, id).keys()
  suggestion_ids = db.suggestions.all_with_key(it => it.check, id).keys()
  position_ids = db.positions.all_with_key(it => it.check, id).keys()
  remove_all(edit db.references, request_ids)
  remove_all(edit db.declines, request_ids)
  remove_all(edit db.requests, request_ids)
  remove_all(edit db.suggestions, suggestion_ids)
  remove_all(edit db.positions, position_ids)
  _ = db.ticks.remove_range(:under(id))
  _ = db.names_wanted.remove_range(:under(id))
  _ = db.sendings.remove_range(:under(id))
  db.last_news.remove(id)
  db.checks.remove(id)
}
