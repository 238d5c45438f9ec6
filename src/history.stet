// The candidate's side of a check: they write their work history, and send it to the recruiter.
import calls { Edit, Seen }
import server/backend { Tx, User }
import ./access
import ./account
import ./leads { Leads }
import ./notices
import ./rows { HistoryStatus, Job, Position }
import ./state { State }
import ./tables { remove_all }

const max_positions = 30
const only_dates = "A referee has been asked about this position, so only its dates can change."

pub data Entry { key id: Text, job: Job }

// All that a candidate learns of a referee. One who has declined hasn't answered. `id` is the
// request's, and `reminded_at` is the candidate's own latest reminder.
pub data Referee {
  key id: Text,
  name: Text,
  position_id: Text,
  employer: Text,
  title: Text,
  has_answered: Bool,
  reminded_at: Moment?,
}

pub data History {
  vacancy: Text,
  recruiter: Text,
  status: HistoryStatus,
  is_closed: Bool,
  may_edit: Bool,
  entries: List<Entry>,
  referees: List<Referee>,
  leads: Map<Text, Leads>,  // by position id
}

export query get(user: User, db: State, check_id: Text) -> History {
  claim succeeds == access.is_candidate(db, user, check_id)

  // They're shown their own positions, and all of them.
  claim if succeeds {
    every it in result.entries { db.positions.row(it.id)?.job == it.job }
  }

  claim if succeeds {
    every id: Text {
      (any it in result.entries { it.id == id }) == (db.positions.row(id)?.check_id == check_id)
    }
  }

  claim if succeeds { leads.are_saved(result.leads, db, check_id) }

  own = access.as_candidate(db, user, check_id)
  History {
    vacancy: own.check.vacancy,
    recruiter: account.name_of(db, own.check.recruiter_id),
    status: own.check.history,
    is_closed: own.check.is_closed,
    may_edit: own.check.awaits_history(),
    entries: entries_of(db, own),
    referees: referees_of(db, own),
    leads: leads.in_check(db, own.id),
  }
}

fn entries_of(db: State, own: access.AsCandidate) -> List<Entry> {
  own.positions(db).map(((id, position)) => Entry { id, job: position.job })
}

fn referees_of(db: State, own: access.AsCandidate) -> List<Referee> {
  by_position = own.positions(db).map(((position_id, position)) => {
    Job { employer, title, .. } = position.job
    own.referees_of(db, position_id).map(asked => {
      access.Asked { id, name, has_answered, reminded_at } = asked
      Referee { id, name, position_id, employer, title, has_answered, reminded_at }
    })
  })

  by_position.flat_map(referees => copy referees)
}

// Returns the new position's id.
export mutation add(user: User, edit db: State, edit tx: Tx, check_id: Text, job: Job) -> Text {
  own = to_edit(db, user, check_id)
  if own.positions(db).size >= max_positions {
    fail calls.invalid("A history can have up to {max_positions} positions.")
  }

  refuse_future(job, tx.now)
  id = tx.new_id()
  db.positions.insert(id, Position { check_id, job })
  id
}

export mutation update(
  user: User,
  edit db: State,
  edit tx: Tx,
  id: Text,
  change: Edit<Job>,
) -> Job {
  var position = access.position_of_candidate(db, user, id).1
  _ = to_edit(db, user, position.check_id)
  job = change.over(position.job)
  refuse_future(job, tx.now)
  if db.is_asked_about(id) and job != (Job { ..position.job, dates: job.dates }) {
    fail calls.invalid(only_dates)
  }

  position.job = job
  db.positions.put(id, position)
  job
}

export mutation remove(user: User, edit db: State, seen: Seen<Entry>) {
  id = seen.value.id
  (_, position) = access.position_of_candidate(db, user, id)
  _ = to_edit(db, user, position.check_id)
  seen.check_unchanged(Entry { id, job: position.job })
  if db.is_asked_about(id) { fail calls.invalid(only_dates) }

  // These are all in the position's check. But the proof that only its candidate removes them can't
  // assume that stored rows agree with each other, so this tests it.
  for_position = db.suggestions.all_with_key(it => it.position, id).keys()
  suggestion_ids = for_position.filter(it => db.suggestions.get(it)?.check_id == position.check_id)
  remove_all(edit db.suggestions, suggestion_ids)
  db.ticks.remove((position.check_id, id))
  db.names_wanted.remove((position.check_id, id))
  db.positions.remove(id)
}

// This fixes the history, so it's refused if that isn't the one that the candidate was looking at.
export mutation send(
  user: User,
  edit db: State,
  edit tx: Tx,
  check_id: Text,
  seen: Seen<List<Entry>>,
) {
  own = to_edit(db, user, check_id)
  entries = entries_of(db, own)
  seen.check_unchanged(entries)
  if entries.is_empty() { fail calls.invalid("Add at least one position first.") }
  db.checks.put(check_id, rows.Check { ..own.check, history: :sent })
  notices.queue(edit tx, :history_sent(check_id))
}

fn to_edit(db: State, user: User, check_id: Str) -> access.AsCandidate {
  own = access.as_candidate(db, user, check_id)
  rows.refuse_if_closed(own.check.is_closed)
  if own.check.history is :sent {
    fail calls.invalid("You've sent your history. To change it, ask the recruiter to send it back.")
  }

  own
}

fn refuse_future(job: Job, now: Moment) {
  if job.dates.reach_future(now) {
    fail calls.invalid(
      "That's in the future. If you still work there, give this month as the last."
    )
  }
}
