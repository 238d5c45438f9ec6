// What it means for a report to be right. These only serve the claims in report.stet.
import ../share/coverage { Coverage, Opinion, is_marked }
import ./access
import ./findings { Statement }
import ./report { Assessment, Counted, PositionReport, RefereeReport, Report }
import ./state { State }

pub spec fn is_report_on(found: Report, db: State, check_id: Str) -> Bool {
  Report { positions, coverage: whole, asked, answered, .. } = found
  is_assessment_of(Assessment { positions, coverage: whole, asked, answered }, db, check_id)
    and found.covered_by_boss == covered_by(found, :bosses)
}

pub spec fn is_assessment_of(found: Assessment, db: State, check_id: Str) -> Bool {
  positions = found.positions
  are_saved_positions(positions, db, check_id)
    and is_coverage_of(found.coverage, positions, :everyone)
    and (every it in positions { is_worked_out(it) })
    and found.asked == positions.sum(it => it.referees.size)
    and found.answered == positions.sum(it => it.referees.count(one => one.reply is :given(_, _)))
}

// ## It has what's saved

// Each of the check's positions is there once, with its own referees.
pub spec fn are_saved_positions(positions: [PositionReport], db: State, check_id: Str) -> Bool {
  (every it in positions {
    db.positions.row(it.entry.id) is some(saved)
      and saved.check_id == check_id
      and saved.job == it.entry.job
      and are_saved_referees(it.referees, db, check_id, it.entry.id)
  })
    and (every id: Text {
      if db.positions.row(id)?.check_id == check_id {
        any it in positions { it.entry.id == id }
      }
    })
    and (every i, one in positions {
      every j, other in positions { i == j or one.entry.id != other.entry.id }
    })
}

// Everyone who was asked about the position is there once, with their own reply.
pub spec fn are_saved_referees(
  referees: [RefereeReport],
  db: State,
  check_id: Str,
  position_id: Str,
) -> Bool {
  (every it in referees {
    access.is_about(db, it.id, check_id, position_id)
      and db.requests.row(it.id)?.referee == it.contact
      and db.requests.row(it.id)?.origin == it.origin
      and db.requests.row(it.id)?.candidate_reminded_at == it.candidate_reminded_at
      and access.saved_reply(db, it.id) == it.reply
  })
    and (every id: Text {
      if access.is_about(db, id, check_id, position_id) {
        any it in referees { it.id == id }
      }
    })
    and (every i, one in referees {
      every j, other in referees { i == j or one.id != other.id }
    })
}

// Each position of each history that was sent back is still there just as it was sent, either in
// the present history or in a correction.
pub spec fn has_all_that_was_sent(found: Report, db: State, check_id: Str) -> Bool {
  every number: Int {
    if db.sendings.row((check_id, number)) is some(sending) {
      every _, job in sending.jobs {
        (any it in found.positions { it.entry.job == job })
          or any it in found.corrections { it.recalls(job) }
      }
    }
  }
}

// ## Its months are right

pub spec fn is_counted(referee: RefereeReport, counted: Counted) -> Bool {
  match counted {
    :everyone => true
    :bosses => referee.reply is :given(reference, _) and reference.relationship == :boss
    :independents => referee.origin == :independent
  }
}

spec fn was_held(position: PositionReport, month: Int) -> Bool {
  held = position.entry.job.dates.period()
  held.first <= month <= held.last
}

// The rating that a referee gives a month, if it's inside the dates that they stated.
pub spec fn rating_of(referee: RefereeReport, counted: Counted, month: Int) -> Int? {
  :given(reference, _) = referee.reply else return none
  stated = reference.dates.period()
  if is_counted(referee, counted) and stated.first <= month <= stated.last {
    some(reference.rating)
  } else {
    none
  }
}

pub spec fn is_in_career(positions: [PositionReport], month: Int) -> Bool {
  (any it in positions { it.entry.job.dates.period().first <= month })
    and (any it in positions { month <= it.entry.job.dates.period().last })
}

pub spec fn is_worked(positions: [PositionReport], month: Int) -> Bool {
  any position in positions { was_held(position, month) }
}

pub spec fn is_covered(positions: [PositionReport], counted: Counted, month: Int) -> Bool {
  any position in positions {
    was_held(position, month)
      and any referee in position.referees { rating_of(referee, counted, month) is not none }
  }
}

pub spec fn is_disputed(positions: [PositionReport], counted: Counted, month: Int) -> Bool {
  any position in positions {
    was_held(position, month) and any one in position.referees {
      any other in position.referees {
        rating_of(one, counted, month) is some(high)
          and rating_of(other, counted, month) is some(low)
          and high >= low + 2
      }
    }
  }
}

// The months on a timeline, each of them once.
pub spec fn months_of(shown: Coverage) -> [Int] {
  if shown.period is some(all) { range_list(all.first, all.last + 1) } else { [] }
}

pub spec fn covered_by(found: Report, counted: Counted) -> Int {
  months_of(found.coverage).count(month => is_covered(found.positions, counted, month))
}

// Whether these are the timeline and the totals of those positions.
pub spec fn is_coverage_of(shown: Coverage, positions: [PositionReport], counted: Counted) -> Bool {
  shown.worked == months_of(shown).count(month => is_worked(positions, month))
    and shown.covered == months_of(shown).count(month => is_covered(positions, counted, month))
    and coverage.are_consecutive(shown.stretches)
    and every month: Int { shows_month(shown, positions, counted, month) }
}

pub spec fn shows_month(
  shown: Coverage,
  positions: [PositionReport],
  counted: Counted,
  month: Int,
) -> Bool {
  (in_career, worked) = (is_in_career(positions, month), is_worked(positions, month))
  (covered, disputed) =
    (is_covered(positions, counted, month), is_disputed(positions, counted, month))
  (shown.period is some(all) and all.first <= month <= all.last) == in_career
    and is_marked(shown.stretches, month, :between_positions) == (in_career and not worked)
    and is_marked(shown.stretches, month, :gap) == (worked and not covered)
    and is_marked(shown.stretches, month, :covered) == (covered and not disputed)
    and is_marked(shown.stretches, month, :disputed) == disputed
}

// ## Each position's findings are right

pub spec fn is_worked_out(position: PositionReport) -> Bool {
  (held, statements) =
    (position.entry.job.dates.period(), statements_of(position.referees, :everyone))
  is_coverage_of(position.coverage, [position], :everyone)
    and findings.are_disputes(position.disputes, held, statements)
    and findings.are_mismatches(position.mismatches, held, statements)
    and every month: Int {
      lists_dispute(position, month) == is_marked(position.coverage.stretches, month, :disputed)
    }
}

pub spec fn lists_dispute(position: PositionReport, month: Int) -> Bool {
  any dispute in position.disputes { dispute.period.first <= month <= dispute.period.last }
}

// One for each reference, under its own referee's name.
pub spec fn statements_of(referees: [RefereeReport], counted: Counted) -> [Statement] {
  referees.filter_map(referee => match referee.reply {
    :given(reference, _) if is_counted(referee, counted) => some(Statement {
      name: referee.contact.name,
      opinion: Opinion { period: reference.dates.period(), rating: reference.rating },
    })
    else => none
  })
}
