// The rows that the server saves, and the indexes that find them.
import calls
import email { Email }
import server/store
import ../share/months { Dates }
import ../share/ratings { Rating, Relationship }
import ../share/words { Comment, Contact, Employer, JobTitle, Name, isolated }

// Candidates and referees are matched to checks by `email`, which they've shown is theirs.
pub data Account { name: Name, email: Email }

// ## Checks

pub type HistoryStatus = unsent | sent | sent_back(note: Comment)

// One recruiter's look at one candidate, who has applied for `vacancy`.
pub data Check {
  recruiter_id: Text,
  candidate: Contact,
  vacancy: JobTitle,
  opened_at: Moment,
  history: HistoryStatus = :unsent,
  reminded_at: Moment? = none,
  is_closed: Bool = false,
}

pub fn Check.awaits_history(self) -> Bool { @history is not :sent and not @is_closed }

pub fn refuse_if_closed(is_closed: Bool) {
  if is_closed {
    fail calls.invalid("This check has been closed, so nothing in it can change.")
  }
}

// A recruiter asks for referees and names only while the check is open and its history is sent.
pub fn Check.require_sent(self) {
  refuse_if_closed(@is_closed)
  if @history is not :sent {
    fail calls.invalid("Wait for {isolated(@candidate.name)} to send their history.")
  }
}

pub data CheckIndexes {
  open_by_recruiter: store.Index<Text>,
  closed_by_recruiter: store.Index<Text>,
  candidate: store.Index<Text>,
}

pub CheckIndexes is store.Indexes<Text, Check> {
  fn add_keys(edit self, _id: Text, check: Check) {
    edit by_recruiter = if check.is_closed { @closed_by_recruiter } else { @open_by_recruiter }
    by_recruiter.add(check.recruiter_id)
    @candidate.add("{check.candidate.email}")
  }
}

// ## Positions

pub data Job { employer: Employer, title: JobTitle, dates: Dates }
pub data Position { check_id: Text, job: Job }

pub data PositionIndexes { check: store.Index<Text> }

pub PositionIndexes is store.Indexes<Text, Position> {
  fn add_keys(edit self, _id: Text, position: Position) { @check.add(position.check_id) }
}

// A history as the candidate once sent it. `jobs` is by position id.
pub data Sending { jobs: Map<Text, Job> }

// ## Finding referees

// Someone who the candidate says could speak for a position. Only a request gives them a part.
pub data Suggestion {
  check_id: Text,
  position_id: Text,
  person: Contact,
  relationship: Relationship,
}

pub data SuggestionIndexes {
  check: store.Index<Text>,
  position: store.Index<Text>,
  position_and_person: store.Index<(Text, Text)>,
}

pub SuggestionIndexes is store.Indexes<Text, Suggestion> {
  fn add_keys(edit self, _id: Text, suggestion: Suggestion) {
    @check.add(suggestion.check_id)
    @position.add(suggestion.position_id)
    @position_and_person.add_unique((suggestion.position_id, "{suggestion.person.email}"))
  }
}

// The candidate has ticked "Don't contact yet" on a position.
pub data Tick {}

pub type NamesAnswer = waiting | suggested | nobody_else

// The last time that the recruiter asked the candidate for names for a position.
pub data NamesWanted { asked_at: Moment, answer: NamesAnswer }

// ## Referees

// Whether an address was suggested, or marked so, anywhere in the check when it was asked.
pub type Origin = suggested | independent

// A recruiter has asked one referee about one position. The candidate is shown these, so what the
// referee says is kept in other tables.
pub data Request {
  check_id: Text,
  position_id: Text,
  referee: Contact,
  asked_at: Moment,
  reminded_at: Moment? = none,  // by the recruiter
  origin: Origin? = none,       // This is none in a request from before there were suggestions.
  candidate_reminded_at: Moment? = none,
}

pub fn Request.already_replied(self) -> calls.CallError {
  calls.invalid("{isolated(@referee.name)} has already replied.")
}

pub data RequestIndexes {
  check: store.Index<Text>,
  position: store.Index<Text>,
  referee: store.Index<Text>,
  position_and_referee: store.Index<(Text, Text)>,
}

pub RequestIndexes is store.Indexes<Text, Request> {
  fn add_keys(edit self, _id: Text, request: Request) {
    @check.add(request.check_id)
    @position.add(request.position_id)
    @referee.add("{request.referee.email}")
    @position_and_referee.add_unique((request.position_id, "{request.referee.email}"))
  }
}

pub data Reference { dates: Dates, relationship: Relationship, rating: Rating, comment: Comment }

pub data GivenReference { reference: Reference, given_at: Moment }
  where not reference.dates.reach_future(given_at)

pub data Decline { reason: Comment }
