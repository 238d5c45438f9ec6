// What a recruiter should follow up in the references for one position.
import ../share/coverage { Opinion, Tenure }
import ../share/months { Period }

// People are often a month or two out when they recall a date.
const months_of_leeway = 2

// An opinion, and whose it is.
pub data Statement { name: Text, opinion: Opinion }

// Two referees who sharply disagree about `period`.
pub data Dispute { period: Period, higher: Statement, lower: Statement }

// A referee whose dates don't fit the candidate's.
pub data Mismatch { name: Text, stated: Period, months_outside: Int }

// ## The rules
// These only serve claims. They have their own numbers, so that they check the code's constants.

// Every pair who disagree are listed once, and nobody else is.
pub spec fn are_disputes(found: [Dispute], position: Period, statements: [Statement]) -> Bool {
  (every dispute in found { is_founded(dispute, position, statements) })
    and (every higher in statements {
      every lower in statements {
        if disagree(position, higher, lower) { is_listed(found, higher, lower) }
      }
    })
    and found.size
      == statements.sum(higher => statements.count(lower => disagree(position, higher, lower)))
}

// Just the referees who have three or more months outside the position are listed, in order.
pub spec fn are_mismatches(found: [Mismatch], position: Period, statements: [Statement]) -> Bool {
  misfits = statements.filter(it => months_outside(position, it.opinion.period) >= 3)
  found.map(it => (it.name, it.stated)) == misfits.map(it => (it.name, it.opinion.period))
    and every it in found { it.months_outside == months_outside(position, it.stated) }
}

spec fn is_shared(position: Period, one: Statement, other: Statement, month: Int) -> Bool {
  position.first <= month <= position.last
    and one.opinion.period.first <= month <= one.opinion.period.last
    and other.opinion.period.first <= month <= other.opinion.period.last
}

// They share a month if none of the three periods begins after another has ended.
spec fn disagree(position: Period, higher: Statement, lower: Statement) -> Bool {
  (high, low) = (higher.opinion, lower.opinion)
  high.rating >= low.rating + 2
    and max(position.first, max(high.period.first, low.period.first))
      <= min(position.last, min(high.period.last, low.period.last))
}

// It's between two of these referees who disagree, over just the months that they share.
spec fn is_founded(dispute: Dispute, position: Period, statements: [Statement]) -> Bool {
  statements.has(dispute.higher)
    and statements.has(dispute.lower)
    and disagree(position, dispute.higher, dispute.lower)
    and every month: Int {
      dispute.period.has(month) == is_shared(position, dispute.higher, dispute.lower, month)
    }
}

spec fn is_listed(found: [Dispute], higher: Statement, lower: Statement) -> Bool {
  any dispute in found { dispute.higher == higher and dispute.lower == lower }
}

spec fn months_outside(position: Period, stated: Period) -> Int {
  range_list(stated.first, stated.last + 1)
    .count(month => month < position.first or month > position.last)
}

// The list is about the same months that the timeline counts as disputed.
pub proof fn disputes_match_timeline(found: [Dispute], held: Tenure, statements: [Statement]) {
  require are_disputes(found, held.period, statements)
  require held.opinions == statements.map(it => it.opinion)

  claim every month: Int {
    (any dispute in found { dispute.period.first <= month <= dispute.period.last })
      == coverage.is_disputed([held], month)
  }
}

// ## Working it out

pub fn disputes(position: Period, statements: [Statement]) -> List<Dispute> {
  claim are_disputes(result, position, statements)

  var found = List<Dispute>()
  for i, higher in statements {
    invariant every dispute in found { is_founded(dispute, position, statements) }
    invariant found.size
      == statements[..i].sum(high => statements.count(low => disagree(position, high, low)))

    spec earlier = found.size
    for j, lower in statements {
      invariant every dispute in found { is_founded(dispute, position, statements) }
      invariant found.size
        == earlier + statements[..j].count(low => disagree(position, higher, low))

      if higher.opinion.rating <= lower.opinion.rating { continue }
      period = coverage.disputed_months(position, higher.opinion, lower.opinion) else continue
      found.push(Dispute { period, higher, lower })
    }
  }

  found
}

pub fn mismatches(position: Period, statements: [Statement]) -> List<Mismatch> {
  claim are_mismatches(result, position, statements)

  var found = List<Mismatch>()
  for statement in statements {
    stated = statement.opinion.period
    outside = count_outside(position, stated)
    if outside > months_of_leeway {
      found.push(Mismatch { name: statement.name, stated, months_outside: outside })
    }
  }

  found
}

fn count_outside(position: Period, stated: Period) -> Int {
  claim result == months_outside(position, stated)

  prove every end in stated.first..=stated.last + 1 {
    range_list(stated.first, end).count(month => month < position.first or month > position.last)
      == end
        - stated.first
        - max(0, min(end, position.last + 1) - max(stated.first, position.first))
  }

  stated.size() - (stated.overlap(position)?.size() else 0)
}
