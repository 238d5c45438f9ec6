// All that a recruiter sees of one check.
part proofs/report

import server/backend { User }
import ../share/coverage { Coverage, Opinion, Tenure }
import ../share/words { Contact }
import ./access { AsRecruiter, Reply }
import ./corrections { Correction }
import ./findings { Dispute, Mismatch, Statement }
import ./history { Entry }
import ./leads { Leads }
import ./report_spec
import ./rows { HistoryStatus, Origin }
import ./state { State }

// `id` is the request's.
pub data RefereeReport {
  key id: Text,
  contact: Contact,
  asked_at: Moment,
  reminded_at: Moment?,
  candidate_reminded_at: Moment?,
  origin: Origin?,
  reply: Reply,
}

pub data PositionReport {
  entry: Entry,
  referees: List<RefereeReport>,
  coverage: Coverage,
  disputes: List<Dispute>,
  mismatches: List<Mismatch>,
}

// What the report and the list of checks both draw on. It goes by the present history alone.
pub data Assessment {
  positions: List<PositionReport>,
  coverage: Coverage,
  asked: Int,
  answered: Int,
}

pub data Report {
  candidate: Contact,
  vacancy: Text,
  history: HistoryStatus,
  is_closed: Bool,
  positions: List<PositionReport>,
  coverage: Coverage,
  covered_by_boss: Int,
  asked: Int,
  answered: Int,
  covered_independently: Int,
  corrections: List<Correction>,
  leads: Map<Text, Leads>,  // by position id
}

// Whose word counts toward a figure.
pub type Counted = everyone | bosses | independents

export query get(user: User, db: State, id: Text) -> Report {
  claim if succeeds { access.runs_check(db, user, id) }
  claim if succeeds { report_spec.is_report_on(result, db, id) }
  claim if succeeds { report_spec.has_all_that_was_sent(result, db, id) }
  claim if succeeds { leads.are_saved(result.leads, db, id) }
  claim if succeeds {
    result.covered_independently == report_spec.covered_by(result, :independents)
  }

  // No figure makes a candidate look better vouched for than they could be.
  claim if succeeds {
    result.covered_by_boss <= result.coverage.covered <= result.coverage.worked
  }

  claim if succeeds { result.covered_independently <= result.coverage.covered }

  own = access.as_recruiter(db, user, id)
  Assessment { positions, coverage: whole, asked, answered } = assess(db, user, own)
  by_boss = coverage_by(positions, :bosses)
  independently = coverage_by(positions, :independents)
  proof some_cover_a_part(whole, by_boss, positions, :bosses)
  proof some_cover_a_part(whole, independently, positions, :independents)
  Report {
    candidate: own.check.candidate,
    vacancy: own.check.vacancy,
    history: own.check.history,
    is_closed: own.check.is_closed,
    positions,
    coverage: whole,
    covered_by_boss: by_boss.covered,
    asked,
    answered,
    covered_independently: independently.covered,
    corrections: corrections.list(own.sendings(db), db.jobs_in(id), own.check.history is :sent),
    leads: leads.in_check(db, id),
  }
}

// The list of checks calls this for every check, so what only the report shows belongs in `get`.
pub fn assess(db: State, user: User, own: AsRecruiter) -> Assessment {
  claim if succeeds { report_spec.is_assessment_of(result, db, own.id) }

  // The whole timeline marks a month as disputed just when a listed disagreement is about it.
  claim if succeeds {
    every month: Int {
      coverage.is_marked(result.coverage.stretches, month, :disputed)
        == (any position in result.positions { report_spec.lists_dispute(position, month) })
    }
  }

  claim if succeeds { result.coverage.covered <= result.coverage.worked }
  claim if succeeds { result.answered <= result.asked }

  positions = positions_of(db, user, own)
  referees = positions.flat_map(position => position.referees)
  whole = coverage_by(positions, :everyone)
  proof disputes_add_up(whole, positions)
  prove referees.size == positions.sum(it => it.referees.size)
  prove referees.count(referee => referee.reply.reference() is not none)
    == positions.sum(it => it.referees.count(one => one.reply is :given(_, _)))
  Assessment {
    coverage: whole,
    asked: referees.size,
    answered: referees.count(referee => referee.reply.reference() is not none),
    positions,
  }
}

fn positions_of(db: State, user: User, own: AsRecruiter) -> List<PositionReport> {
  claim if succeeds { report_spec.are_saved_positions(result, db, own.id) }
  claim if succeeds {
    every it in result { report_spec.is_worked_out(it) }
  }

  saved = own.positions(db)
  positions = saved.map(((id, position)) => {
    of_position(Entry { id, job: position.job }, referees_of(db, user, own, id))
  })

  prove positions.size == saved.size
  prove every i, row in saved {
    positions[i].entry.id == row.0 and positions[i].entry.job == row.1.job
  }

  prove every i, row in saved {
    report_spec.are_saved_referees(positions[i].referees, db, own.id, row.0)
  }

  positions
}

fn referees_of(db: State, user: User, own: AsRecruiter, position_id: Str) -> List<RefereeReport> {
  claim if succeeds {
    report_spec.are_saved_referees(result, db, own.id, position_id)
  }

  own.requests_about(db, position_id).map(((id, request)) => RefereeReport {
    id,
    contact: request.referee,
    asked_at: request.asked_at,
    reminded_at: request.reminded_at,
    candidate_reminded_at: request.candidate_reminded_at,
    origin: request.origin,
    reply: access.reply_to(db, user, id),
  })
}

fn of_position(entry: Entry, referees: [RefereeReport]) -> PositionReport {
  claim identical(result.entry, entry) and identical(result.referees[..], referees)
  claim report_spec.is_worked_out(result)

  period = entry.job.dates.period()
  statements = statements_by(referees, :everyone)
  tenures = [tenure(entry, statements)]
  found = PositionReport {
    entry,
    referees,
    coverage: coverage.of_history(tenures),
    disputes: findings.disputes(period, statements),
    mismatches: findings.mismatches(period, statements),
  }

  proof same_months(tenures, [found], :everyone)
  proof findings.disputes_match_timeline(found.disputes, tenures[0], statements)
  found
}

fn coverage_by(positions: [PositionReport], counted: Counted) -> Coverage {
  claim report_spec.is_coverage_of(result, positions, counted)

  tenures = positions.map(it => tenure(it.entry, statements_by(it.referees, counted)))
  proof same_months(tenures, positions, counted)
  coverage.of_history(tenures)
}

fn tenure(entry: Entry, statements: [Statement]) -> Tenure {
  Tenure { period: entry.job.dates.period(), opinions: statements.map(it => it.opinion) }
}

fn statements_by(referees: [RefereeReport], counted: Counted) -> List<Statement> {
  claim result == report_spec.statements_of(referees, counted)

  referees.filter_map(referee => {
    reference = try referee.reply.reference()
    if counted is :bosses and reference.relationship is not :boss { return none }
    if counted is :independents and referee.origin != :independent { return none }
    opinion = Opinion { period: reference.dates.period(), rating: reference.rating }
    some(Statement { name: referee.contact.name, opinion })
  })
}
