// Proves that what people are shown doesn't depend on what's kept from them. Each public function
// here asks for something, changes a secret and asks again. Only `stet prove` uses them.
import server/backend { Tx, User }
import server/private_rows { Private }
import server/store
import ../share/months { Dates }
import ../share/words { Comment }
import ./access
import ./history
import ./inbox
import ./notices { Notice }
import ./references
import ./reminders
import ./rows { Decline, GivenReference, Sending }
import ./state { State }

// A refusal could give a secret away too, so it's compared as well.
type Outcome<T, E> = replied(T) | refused(E)

fn outcome<T, E>(ask: fn() -> T fails E) -> Outcome<T, E> {
  :replied(ask() catch refusal { return :refused(refusal) })
}

// ## The candidate's dates

pub type Sendings = store.Table<(Text, Int), Sending>

// Other dates for one position, and anything at all in place of the histories that were sent.
pub data OtherDates { position_id: Text, dates: Dates, sendings: Sendings }

fn OtherDates.save(self, edit db: State) {
  db.sendings = copy @sendings
  var position = db.positions.get(@position_id) else return
  position.job.dates = @dates
  db.positions.put(@position_id, position)
}

pub fn question_hides_dates(
  edit db: State,
  user: User,
  id: Text,
  other: OtherDates,
) -> ProofOnly<Bool> fails nothing {
  claim result

  before = outcome(() => references.get(user, db, id))
  other.save(edit db)
  after = outcome(() => references.get(user, db, id))
  proof_only(identical(before, after))
}

pub fn inbox_hides_dates(edit db: State, user: User, other: OtherDates) -> ProofOnly<Bool>
    fails nothing {
  claim result

  before = outcome(() => inbox.list(user, db))
  other.save(edit db)
  after = outcome(() => inbox.list(user, db))
  proof_only(identical(before, after))
}

// Corrections are for the recruiter alone.
pub fn history_hides_sendings(
  edit db: State,
  user: User,
  id: Text,
  other: Sendings,
) -> ProofOnly<Bool> fails nothing {
  claim result

  before = outcome(() => history.get(user, db, id))
  db.sendings = copy other
  after = outcome(() => history.get(user, db, id))
  proof_only(identical(before, after))
}

// ## What a referee said

pub data OtherReply {
  request_id: Text,
  reference: Private<GivenReference>?,
  decline: Private<Decline>?,
}

fn OtherReply.save(self, edit db: State) {
  id = @request_id
  if @reference is some(row) { db.references.put(id, row) } else { db.references.remove(id) }
  if @decline is some(row) { db.declines.put(id, row) } else { db.declines.remove(id) }
}

fn OtherReply.is_by(self, db: State, user: User) -> Bool {
  db.requests.get(@request_id) is some(request)
    and db.accounts.get(user.id)?.email == request.referee.email
}

pub fn question_hides_others_replies(
  edit db: State,
  user: User,
  id: Text,
  other: OtherReply,
) -> ProofOnly<Bool> fails nothing {
  claim result

  if other.is_by(db, user) { return proof_only(true) }
  before = outcome(() => references.get(user, db, id))
  other.save(edit db)
  after = outcome(() => references.get(user, db, id))
  proof_only(identical(before, after))
}

pub fn inbox_hides_others_replies(edit db: State, user: User, other: OtherReply) -> ProofOnly<Bool>
    fails nothing {
  claim result

  if other.is_by(db, user) { return proof_only(true) }
  before = outcome(() => inbox.list(user, db))
  other.save(edit db)
  after = outcome(() => inbox.list(user, db))
  proof_only(identical(before, after))
}

// A candidate may learn whether there's a reference. They can't tell what's in it, or whether
// there's a decline.
pub fn history_hides_replies(
  edit db: State,
  user: User,
  id: Text,
  other: OtherReply,
) -> ProofOnly<Bool> fails nothing {
  claim result

  if db.references.has(other.request_id) != (other.reference is not none) {
    return proof_only(true)
  }

  before = outcome(() => history.get(user, db, id))
  other.save(edit db)
  prove every own: access.AsCandidate { identical(own.positions(db), own.positions(old db)) }
  prove every own: access.AsCandidate {
    every position_id: Text {
      identical(own.referees_of(db, position_id), own.referees_of(old db, position_id))
    }
  }

  after = outcome(() => history.get(user, db, id))
  proof_only(identical(before, after))
}

// Nor can they tell by reminding that referee, from the answer or from what it saves.
pub fn reminding_hides_replies(
  edit db: State,
  edit tx: Tx,
  user: User,
  id: Text,
  other: OtherReply,
) -> ProofOnly<Bool> fails nothing {
  claim result

  if db.references.has(other.request_id) != (other.reference is not none) {
    return proof_only(true)
  }

  var other_db = copy db

  // allow(lost-edit): the copy is only there to be compared.
  other.save(edit other_db)
  before = outcome(() => reminders.from_candidate(user, edit db, edit tx, id))
  after = outcome(() => reminders.from_candidate(user, edit other_db, edit tx, id))
  proof_only(identical(before, after) and identical(db.requests.get(id), other_db.requests.get(id)))
}

// ## Suggestions, holds and asking for names

// Replaces every check's suggestions and ticks with anything at all.
fn take_leads_from(other: State, edit db: State) {
  db.suggestions = copy other.suggestions
  db.ticks = copy other.ticks
}

pub fn question_hides_leads(edit db: State, user: User, id: Text, other: State) -> ProofOnly<Bool>
    fails nothing {
  claim result

  before = outcome(() => references.get(user, db, id))
  take_leads_from(other, edit db)
  db.names_wanted = copy other.names_wanted
  after = outcome(() => references.get(user, db, id))
  proof_only(identical(before, after))
}

// Asking for names is left out, since it gives the candidate something to do.
pub fn inbox_hides_leads(edit db: State, user: User, other: State) -> ProofOnly<Bool>
    fails nothing {
  claim result

  before = outcome(() => inbox.list(user, db))
  take_leads_from(other, edit db)
  after = outcome(() => inbox.list(user, db))
  proof_only(identical(before, after))
}

// ## Emails

pub fn letters_hide_dates(edit db: State, notice: Notice, other: OtherDates) -> Bool fails nothing {
  claim result

  before = notice.letter(db)
  other.save(edit db)
  before == notice.letter(db)
}

// Whether there's a reply may matter, since nobody is asked for one that they've given.
pub fn letters_hide_replies(edit db: State, notice: Notice, other: OtherReply) -> Bool
    fails nothing {
  claim result

  is_reply = other.reference is not none or other.decline is not none
  if db.has_reply(other.request_id) != is_reply { return true }
  before = notice.letter(db)
  other.save(edit db)
  before == notice.letter(db)
}

// The note that a history is sent back with may well mention dates.
pub fn letters_hide_notes(edit db: State, notice: Notice, check_id: Str, other: Comment) -> Bool
    fails nothing {
  claim result

  var saved = db.checks.get(check_id) else return true
  if saved.history is not :sent_back(_) { return true }
  before = notice.letter(db)
  saved.history = :sent_back(other)
  db.checks.put(check_id, saved)
  before == notice.letter(db)
}
