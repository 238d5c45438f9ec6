// A recruiter sends someone their link again, or a candidate sends a referee theirs.
import calls
import server/backend { Tx, User }
import ../share/words { isolated }
import ./access
import ./holds
import ./notices
import ./rows { Check, Request }
import ./state { State }

export mutation to_candidate(user: User, edit db: State, edit tx: Tx, id: Text) {
  saved = access.as_recruiter(db, user, id).check
  rows.refuse_if_closed(saved.is_closed)
  if saved.history is :sent {
    fail calls.invalid("{isolated(saved.candidate.name)} has already sent their history.")
  }

  refuse_nagging(saved.candidate.name, saved.reminded_at, tx.now)

  db.checks.put(id, Check { ..saved, reminded_at: tx.now })
  notices.queue(edit tx, :history_wanted(id))
}

export mutation to_referee(user: User, edit db: State, edit tx: Tx, id: Text) {
  (own, request) = access.request_of_recruiter(db, user, id)
  rows.refuse_if_closed(own.check.is_closed)
  if db.has_reply(id) { fail request.already_replied() }
  holds.refuse_if_held(db, own, request)
  refuse_nagging(request.referee.name, request.reminded_at, tx.now)

  db.requests.put(id, Request { ..request, reminded_at: tx.now })
  notices.queue(edit tx, :reference_wanted(id))
}

// The candidate mustn't learn of a decline, so this goes just as it would for a silent referee.
// `letters.reference_wanted` then drops the email.
export mutation from_candidate(user: User, edit db: State, edit tx: Tx, id: Text) {
  claim succeeds
    == (old db.requests.row(id) is some(asked)
      and access.is_candidate(old db, user, asked.check_id)
      and old db.checks.row(asked.check_id)?.is_closed == false
      and old db.references.row(id) is none
      and (old db).hold_against(asked) is none
      and not (asked.candidate_reminded_at is some(at) and old tx.now - at < 72h))

  // Each reminder is recorded, and queues the referee's usual email and no other.
  claim if succeeds { db.requests.row(id)?.candidate_reminded_at == old tx.now }
  claim notices.queue.calls.size == if succeeds { 1 } else { 0 }
  claim before notices.queue(_, notice) { notice == :reference_wanted(id) }

  (own, request) = access.request_of_candidate(db, user, id)
  rows.refuse_if_closed(own.check.is_closed)
  if db.references.has(id) { fail request.already_replied() }
  if db.hold_against(request) is some(employer) {
    fail calls.invalid("You've put {isolated(employer)} on hold.")
  }

  if request.candidate_reminded_at is some(last) and tx.now - last < 72h {
    fail calls.invalid("You've reminded {isolated(request.referee.name)} in the last three days.")
  }

  db.requests.put(id, Request { ..request, candidate_reminded_at: tx.now })
  notices.queue(edit tx, :reference_wanted(id))
}

fn refuse_nagging(name: Str, reminded_at: Moment?, now: Moment) {
  if reminded_at is some(last) and now - last < 24h {
    fail calls.invalid(
      "{isolated(name)} has been reminded in the last 24 hours. Give them a little longer."
    )
  }
}
