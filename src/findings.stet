// What a recruiter should follow up in the references for one position.
import ../share/coverage { Opinion }
import ../share/months { Period }

// People are often a month or two out when they recall a date.
const months_of_leeway = 2

// An opinion, and whose it is.
pub data Statement { name: Text, opinion: Opinion }

// Two referees who sharply disagree about `period`.
pub data Dispute { period: Period, higher: Statement, lower: Statement }

// A referee whose dates don't fit the candidate's.
pub data Mismatch { name: Text, stated: Period, months_outside: Int }

pub fn disputes(position: Period, statements: [Statement]) -> List<Dispute> {
  var found = List<Dispute>()
  for higher in statements {
    for lower in statements {
      if higher.opinion.rating <= lower.opinion.rating { continue }
      period = coverage.disputed_months(position, higher.opinion, lower.opinion) else continue
      found.push(Dispute { period, higher, lower })
    }
  }

  found
}

pub fn mismatches(position: Period, statements: [Statement]) -> List<Mismatch> {
  statements
    .map(statement => {
      stated = statement.opinion.period
      inside = stated.overlap(position)?.size() else 0
      Mismatch { name: statement.name, stated, months_outside: stated.size() - inside }
    })
    .filter(mismatch => mismatch.months_outside > months_of_leeway)
}
