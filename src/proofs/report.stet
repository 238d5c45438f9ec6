// Carries what's proved about a list of tenures over to a report's positions.
part of report

spec fn is_opinion_of(opinion: Opinion, referee: RefereeReport, counted: Counted) -> Bool {
  referee.reply is :given(reference, _)
    and report_spec.is_counted(referee, counted)
    and opinion.period == reference.dates.period()
    and opinion.rating == reference.rating
}

spec fn stands_for(
  held: Tenure,
  entry: Entry,
  referees: [RefereeReport],
  counted: Counted,
) -> Bool {
  held.period == entry.job.dates.period()
    and (every opinion in held.opinions {
      any referee in referees { is_opinion_of(opinion, referee, counted) }
    })
    and (every referee in referees {
      if referee.reply is :given(_, _) and report_spec.is_counted(referee, counted) {
        any opinion in held.opinions { is_opinion_of(opinion, referee, counted) }
      }
    })
}

proof fn same_months(tenures: [Tenure], positions: [PositionReport], counted: Counted) {
  require tenures.size == positions.size
  require every i, it in positions { stands_for(tenures[i], it.entry, it.referees, counted) }

  claim every month: Int {
    coverage.is_in_career(tenures, month) == report_spec.is_in_career(positions, month)
  }

  claim every month: Int {
    coverage.is_worked(tenures, month) == report_spec.is_worked(positions, month)
  }

  claim every month: Int {
    coverage.is_covered(tenures, month) == report_spec.is_covered(positions, counted, month)
  }

  claim every month: Int {
    coverage.is_disputed(tenures, month) == report_spec.is_disputed(positions, counted, month)
  }
}

proof fn some_cover_a_part(
  whole: Coverage,
  theirs: Coverage,
  positions: [PositionReport],
  counted: Counted,
) {
  require report_spec.is_coverage_of(whole, positions, :everyone)
  require report_spec.is_coverage_of(theirs, positions, counted)

  claim theirs.period == whole.period
  claim theirs.covered <= whole.covered <= whole.worked
}

proof fn disputes_add_up(whole: Coverage, positions: [PositionReport]) {
  require report_spec.is_coverage_of(whole, positions, :everyone)
  require every it in positions { report_spec.is_worked_out(it) }

  claim every month: Int {
    coverage.is_marked(whole.stretches, month, :disputed)
      == (any it in positions { report_spec.lists_dispute(it, month) })
  }

  prove every month: Int {
    every it in positions {
      report_spec.lists_dispute(it, month) == report_spec.is_disputed([it], :everyone, month)
    }
  }

  prove every month: Int {
    report_spec.is_disputed(positions, :everyone, month)
      == (any it in positions { report_spec.is_disputed([it], :everyone, month) })
  }
}
