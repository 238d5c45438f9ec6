// A recruiter's checks at a glance.
import fields
import server/backend { User }
import ../share/coverage { Coverage }
import ./access
import ./corrections
import ./report { Assessment }
import ./rows { Check }
import ./state { State }

pub type Stage = awaiting_history | needs_referees | awaiting_replies | all_replied | closed

pub Stage is fields.Fields

// The figures that the list can be sorted by.
pub data Summary {
  key id: Text,
  candidate: Text,
  vacancy: Text,
  opened_at: Moment,
  stage: Stage,
  asked: Int,
  answered: Int,
  percent_covered: Int,
  disputes: Int,
  is_history_changed: Bool,
}

pub Summary is fields.Fields

// `timelines` is by check id.
pub data Overview { summaries: List<Summary> = [], timelines: Map<Text, Coverage> = Map() }

// Gives either the open checks or the closed ones, newest first.
export query get(user: User, db: State, is_closed: Bool) -> Overview {
  claim if succeeds {
    every it in result.summaries { access.runs_check(db, user, it.id) }
  }

  claim if succeeds {
    every id, _ in result.timelines { access.runs_check(db, user, id) }
  }

  var overview = Overview {}
  for own in reverse access.checks_of_recruiter(db, user, is_closed) {
    found = report.assess(db, user, own)
    overview.summaries.push(summary_of(db, own, found))
    overview.timelines[own.id] = found.coverage
  }

  overview
}

fn summary_of(db: State, own: access.AsRecruiter, found: Assessment) -> Summary {
  Summary {
    id: own.id,
    candidate: own.check.candidate.name,
    vacancy: own.check.vacancy,
    opened_at: own.check.opened_at,
    stage: stage_of(own.check, found),
    asked: found.asked,
    answered: found.answered,
    percent_covered: found.coverage.percent(),
    disputes: found.positions.sum(position => position.disputes.size),
    is_history_changed: corrections.are_any(own.sendings(db), db.jobs_in(own.id)),
  }
}

fn stage_of(saved: Check, found: Assessment) -> Stage {
  if saved.is_closed { return :closed }
  if saved.history is not :sent { return :awaiting_history }
  if found.asked == 0 { return :needs_referees }

  is_waiting = found.positions.any(it => it.referees.any(referee => referee.reply is :waiting))
  if is_waiting { :awaiting_replies } else { :all_replied }
}
