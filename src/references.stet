// The referee's side of a check: they give a reference, or decline to.
import calls { Edit }
import server/backend { Tx, User }
import server/private_rows { Private }
import ../share/words { Comment }
import ./access { Reply }
import ./account
import ./notices
import ./rows { Decline, GivenReference, Reference }
import ./state { State }

// What a referee is asked, and their own reply.
pub data Question {
  recruiter: Text,
  candidate: Text,
  employer: Text,
  title: Text,
  is_closed: Bool,
  reply: Reply,
}

export query get(user: User, db: State, id: Text) -> Question {
  claim succeeds == access.is_referee(db, user, id)
  claim if succeeds { result.reply == access.saved_reply(db, id) }

  own = access.as_referee(db, user, id)
  Question {
    recruiter: account.name_of(db, own.recruiter_id),
    candidate: own.candidate,
    employer: own.employer,
    title: own.title,
    is_closed: own.is_closed,
    reply: own.reply,
  }
}

// Gives a reference, or revises it. The form begins from none until one has been given.
export mutation give(
  user: User,
  edit db: State,
  edit tx: Tx,
  id: Text,
  change: Edit<Reference?>,
) -> Reference? {
  // What's saved is what the referee is told was saved, and none of it is in the future.
  claim if succeeds {
    access.saved_reply(db, id) is :given(saved, _)
      and result == saved
      and not saved.dates.reach_future(old tx.now)
  }

  own = access.as_referee(db, user, id)
  rows.refuse_if_closed(own.is_closed)
  reference = change.over(own.reply.reference()) else fail calls.invalid("Fill in the form first.")
  if reference.dates.reach_future(tx.now) {
    fail calls.invalid(
      "That's in the future. If you still work together, give this month as the last."
    )
  }

  db.references.put(id, Private(user.id, GivenReference { reference, given_at: tx.now }))
  db.declines.remove(id)
  if own.reply.reference() is none { notices.queue(edit tx, :reply_arrived(id)) }
  reference
}

export mutation decline(user: User, edit db: State, edit tx: Tx, id: Text, reason: Comment) {
  claim if succeeds { access.saved_reply(db, id) == :declined(reason) }

  own = access.as_referee(db, user, id)
  rows.refuse_if_closed(own.is_closed)

  // The candidate would see "Answered" go away, and could guess why.
  if own.reply.reference() is not none {
    fail calls.invalid("You've already given a reference. You can revise it instead.")
  }

  db.declines.put(id, Private(user.id, Decline { reason }))
  if own.reply is :waiting { notices.queue(edit tx, :reply_arrived(id)) }
}
