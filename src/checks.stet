// A recruiter opens checks and lists them.
import calls
import server/backend { Tx, User }
import ../share/words { Comment, Contact, JobTitle }
import ./access
import ./rows { Check }
import ./state { State }

pub data ListedCheck { key id: Text, candidate: Text, vacancy: Text }

export query list(user: User, db: State) -> List<ListedCheck> {
  access.checks_of_recruiter(db, user).map(((id, saved)) => {
    ListedCheck { id, candidate: saved.candidate.name, vacancy: saved.vacancy }
  })
}

// Returns the new check's id.
export mutation open(
  user: User,
  edit db: State,
  edit tx: Tx,
  candidate: Contact,
  vacancy: JobTitle,
) -> Text {
  access.require_recruiter(user)
  if db.has_email(user.id, candidate.email) {
    fail calls.invalid("You can't check your own references.", field: "candidate.email")
  }

  id = tx.new_id()
  db.checks.insert(id, Check { recruiter_id: user.id, candidate, vacancy, opened_at: tx.now })
  id
}

// Lets the candidate correct their history. They're shown the note.
export mutation send_back(user: User, edit db: State, id: Text, note: Comment) {
  saved = access.as_recruiter(db, user, id).check
  if saved.history is not :sent {
    fail calls.invalid("{saved.candidate.name} can already change their history.")
  }

  db.checks.put(id, Check { ..saved, history: :sent_back(note) })
}
