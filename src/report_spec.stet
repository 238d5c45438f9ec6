// What it means for a report to be right. These only serve the claims in report.stet.
import ./access
import ./report { PositionReport, RefereeReport }
import ./state { State }

// ## It has what's saved

// Each of the check's positions is there once, with its own referees.
pub spec fn are_saved_positions(positions: [PositionReport], db: State, check_id: Str) -> Bool {
  (every it in positions {
    db.positions.row(it.entry.id) is some(saved)
      and saved.check_id == check_id
      and saved.job == it.entry.job
      and are_saved_referees(it.referees, db, check_id, it.entry.id)
  })
    and (every id: Text {
      if db.positions.row(id)?.check_id == check_id { any it in positions { it.entry.id == id } }
    })
    and (every i, one in positions {
      every j, other in positions { i == j or one.entry.id != other.entry.id }
    })
}

// Everyone who was asked about the position is there once, with their own reply.
pub spec fn are_saved_referees(referees: [RefereeReport], db: State, check_id: Str, position_id: Str) -> Bool {
  (every it in referees {
    access.is_about(db, it.id, check_id, position_id)
      and db.requests.row(it.id)?.referee == it.contact
      and access.saved_reply(db, it.id) == it.reply
  })
    and (every id: Text {
      if access.is_about(db, id, check_id, position_id) { any it in referees { it.id == id } }
    })
    and (every i, one in referees { every j, other in referees { i == j or one.id != other.id } })
}
