// Proves that what people are shown doesn't depend on what's kept from them. Each public function
// here asks for something, changes a secret and asks again. Only `stet prove` uses them.
import server/backend { User }
import server/private_rows { Private }
import ../share/months { Dates }
import ./access
import ./history
import ./inbox
import ./references
import ./rows { Decline, GivenReference }
import ./state { State }

// A refusal could give a secret away too, so it's compared as well.
type Outcome<T, E> = replied(T) | refused(E)

fn outcome<T, E>(ask: fn() -> T fails E) -> Outcome<T, E> {
  :replied(ask() catch refusal { return :refused(refusal) })
}

// ## The candidate's dates

pub data OtherDates { position_id: Text, dates: Dates }

fn OtherDates.save(self, edit db: State) {
  var position = db.positions.get(@position_id) else return
  position.job.dates = @dates
  db.positions.put(@position_id, position)
}

pub fn question_hides_dates(
  edit db: State,
  user: User,
  id: Text,
  other: OtherDates,
) -> ProofOnly<Bool> fails nothing {
  claim result

  before = outcome(() => references.get(user, db, id))
  other.save(edit db)
  after = outcome(() => references.get(user, db, id))
  proof_only(identical(before, after))
}

pub fn inbox_hides_dates(edit db: State, user: User, other: OtherDates) -> ProofOnly<Bool>
    fails nothing {
  claim result

  before = outcome(() => inbox.list(user, db))
  other.save(edit db)
  after = outcome(() => inbox.list(user, db))
  proof_only(identical(before, after))
}

// ## What a referee said

pub data OtherReply {
  request_id: Text,
  reference: Private<GivenReference>?,
  decline: Private<Decline>?,
}

fn OtherReply.save(self, edit db: State) {
  id = @request_id
  if @reference is some(row) { db.references.put(id, row) } else { db.references.remove(id) }
  if @decline is some(row) { db.declines.put(id, row) } else { db.declines.remove(id) }
}

fn OtherReply.is_by(self, db: State, user: User) -> Bool {
  db.requests.get(@request_id) is some(request)
    and db.accounts.get(user.id)?.email == request.referee.email
}

pub fn question_hides_others_replies(
  edit db: State,
  user: User,
  id: Text,
  other: OtherReply,
) -> ProofOnly<Bool> fails nothing {
  claim result

  if other.is_by(db, user) { return proof_only(true) }
  before = outcome(() => references.get(user, db, id))
  other.save(edit db)
  after = outcome(() => references.get(user, db, id))
  proof_only(identical(before, after))
}

pub fn inbox_hides_others_replies(edit db: State, user: User, other: OtherReply) -> ProofOnly<Bool>
    fails nothing {
  claim result

  if other.is_by(db, user) { return proof_only(true) }
  before = outcome(() => inbox.list(user, db))
  other.save(edit db)
  after = outcome(() => inbox.list(user, db))
  proof_only(identical(before, after))
}

// A candidate may learn whether there's a reference. They can't tell what's in it, or whether
// there's a decline.
pub fn history_hides_replies(
  edit db: State,
  user: User,
  id: Text,
  other: OtherReply,
) -> ProofOnly<Bool> fails nothing {
  claim result

  if db.references.has(other.request_id) != (other.reference is not none) {
    return proof_only(true)
  }

  before = outcome(() => history.get(user, db, id))
  other.save(edit db)
  prove every own: access.AsCandidate { identical(own.positions(db), own.positions(old db)) }
  prove every own: access.AsCandidate {
    every position_id: Text {
      identical(own.referees_of(db, position_id), own.referees_of(old db, position_id))
    }
  }

  after = outcome(() => history.get(user, db, id))
  proof_only(identical(before, after))
}
