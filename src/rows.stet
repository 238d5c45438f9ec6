// The rows that the server saves, and the indexes that find them.
import email { Email }
import server/store
import ../share/months { Dates }
import ../share/words { Contact, Employer, JobTitle, Name }

// Candidates and referees are matched to checks by `email`, which they've shown is theirs.
pub data Account { name: Name, email: Email }

// ## Checks

pub type HistoryStatus = unsent | sent

// One recruiter's look at one candidate, who has applied for `vacancy`.
pub data Check {
  recruiter_id: Text,
  candidate: Contact,
  vacancy: JobTitle,
  opened_at: Moment,
  history: HistoryStatus = :unsent,
}

pub fn Check.awaits_history(self) -> Bool { @history is not :sent }

pub data CheckIndexes { recruiter: store.Index<Text> }

pub CheckIndexes is store.Indexes<Text, Check> {
  fn add_keys(edit self, _id: Text, check: Check) { @recruiter.add(check.recruiter_id) }
}

// ## Positions

pub data Job { employer: Employer, title: JobTitle, dates: Dates }
pub data Position { check_id: Text, job: Job }

pub data PositionIndexes { check: store.Index<Text> }

pub PositionIndexes is store.Indexes<Text, Position> {
  fn add_keys(edit self, _id: Text, position: Position) { @check.add(position.check_id) }
}
