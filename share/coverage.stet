// Which months of a work history its referees can speak for.
import ./months { Month, Period }
import ./ratings { Rating, sharp_difference }

must only panic explicitly

// The dates that one referee stated, which may reach outside the position, and their rating.
pub data Opinion { period: Period, rating: Rating }

// The months of one position, and what its referees have said.
pub data Tenure { period: Period, opinions: List<Opinion> }

// A disputed month is covered too, but by referees who sharply disagree.
pub type Standing = between_positions | gap | covered | disputed

// A run of months that all have the same standing.
pub data Stretch { period: Period, standing: Standing }

// `period` runs from the first month worked to the last. The two counts are of calendar months.
pub data Coverage {
  period: Period? = none,
  stretches: List<Stretch> = [],
  worked: Size = 0,
  covered: Size = 0,
}

// ## The rules
// These only serve claims.

pub spec fn is_worked(history: [Tenure], month: Int) -> Bool {
  any tenure in history { tenure.period.first <= month <= tenure.period.last }
}

spec fn speaks_for(opinion: Opinion, tenure: Tenure, month: Int) -> Bool {
  tenure.period.first <= month <= tenure.period.last
    and opinion.period.first <= month <= opinion.period.last
}

pub spec fn is_covered(history: [Tenure], month: Int) -> Bool {
  any tenure in history {
    any opinion in tenure.opinions { speaks_for(opinion, tenure, month) }
  }
}

pub spec fn is_disputed(history: [Tenure], month: Int) -> Bool {
  any tenure in history {
    any high in tenure.opinions {
      any low in tenure.opinions {
        speaks_for(high, tenure, month)
          and speaks_for(low, tenure, month)
          and high.rating >= low.rating + 2
      }
    }
  }
}

// Whether it's the first month worked, the last, or any month between them.
pub spec fn is_in_career(history: [Tenure], month: Int) -> Bool {
  (any tenure in history { tenure.period.first <= month })
    and (any tenure in history { month <= tenure.period.last })
}

pub spec fn is_marked(stretches: [Stretch], month: Int, standing: Standing) -> Bool {
  any stretch in stretches {
    stretch.standing == standing and stretch.period.first <= month <= stretch.period.last
  }
}

spec fn is_true_to(stretch: Stretch, history: [Tenure]) -> Bool {
  every month: Int {
    if stretch.period.has(month) { standing_of(history, month) == stretch.standing }
  }
}

// Each begins where the last one ended, and none is split in two.
pub spec fn are_consecutive(stretches: [Stretch]) -> Bool {
  every i in 1..stretches.size {
    stretches[i].period.first == stretches[i - 1].period.last + 1
      and stretches[i].standing != stretches[i - 1].standing
  }
}

// ## Working it out

// For a single position, pass a history of one.
pub fn of_history(history: [Tenure]) -> Coverage {
  // A month counts once, however many referees or positions share it.
  claim if result.period is some(all) {
    result.worked == range_list(all.first, all.last + 1).count(month => is_worked(history, month))
      and result.covered
        == range_list(all.first, all.last + 1).count(month => is_covered(history, month))
  } else {
    result.worked == 0
  }

  // Nobody is credited with more than they worked, and no gap is left off the timeline.
  claim result.covered <= result.worked
  claim every month: Int {
    (is_worked(history, month) and not is_covered(history, month))
      == is_marked(result.stretches, month, :gap)
  }

  // The timeline marks just the months that referees sharply disagree about.
  claim every month: Int {
    is_disputed(history, month) == is_marked(result.stretches, month, :disputed)
  }

  // Its other months are covered without dispute, or lie between two positions.
  claim every month: Int {
    (is_covered(history, month) and not is_disputed(history, month))
      == is_marked(result.stretches, month, :covered)
  }

  claim every month: Int {
    (is_in_career(history, month) and not is_worked(history, month))
      == is_marked(result.stretches, month, :between_positions)
  }

  // It runs from the first month worked to the last, and no stretch is drawn over another.
  claim every month: Int {
    is_in_career(history, month) == (result.period is some(all) and all.first <= month <= all.last)
  }

  claim are_consecutive(result.stretches)

  whole = span(history) else return Coverage {}
  var worked = 0, covered = 0
  for month in whole.first..=whole.last {
    invariant worked == range_list(whole.first, month).count(earlier => is_worked(history, earlier))
    invariant covered
      == range_list(whole.first, month).count(earlier => is_covered(history, earlier))

    standing = standing_of(history, month)
    if standing is not :between_positions { worked += 1 }
    if standing is :covered | :disputed { covered += 1 }
  }

  Coverage { period: whole, stretches: stretches_of(history, whole), worked, covered }
}

fn standing_of(history: [Tenure], month: Int) -> Standing {
  claim (result is not :between_positions) == is_worked(history, month)
  claim (result is :covered | :disputed) == is_covered(history, month)
  claim (result is :disputed) == is_disputed(history, month)

  if history.any(tenure => tenure.has_dispute(month)) { return :disputed }
  if history.any(tenure => tenure.has_opinion(month)) { return :covered }
  if history.any(tenure => tenure.period.has(month)) { :gap } else { :between_positions }
}

fn Tenure.has_opinion(self, month: Int) -> Bool {
  @period.has(month) and @opinions.any(opinion => opinion.period.has(month))
}

fn Tenure.has_dispute(self, month: Int) -> Bool {
  @period.has(month) and @opinions.any(one => {
    @opinions.any(
      other => disputed_months(@period, one, other) is some(shared) and shared.has(month)
    )
  })
}

// Returns the months of a position that two referees sharply disagree about, if there are any.
pub fn disputed_months(position: Period, one: Opinion, other: Opinion) -> Period? {
  if (one.rating - other.rating).abs() < sharp_difference { return none }
  position.overlap(try one.period.overlap(other.period))
}

// Returns the period from the first month worked to the last.
fn span(history: [Tenure]) -> Period? {
  claim every month: Int {
    is_in_career(history, month) == (result is some(whole) and whole.has(month))
  }

  var whole = (try history.first()).period
  for tenure in history {
    whole = Period {
      first: min(whole.first, tenure.period.first),
      last: max(whole.last, tenure.period.last),
    }
  }

  whole
}

fn stretches_of(history: [Tenure], whole: Period) -> List<Stretch> {
  // Each month of `whole`, and no other, is in a stretch that has its standing.
  claim every month: Int {
    whole.has(month) == (any stretch in result { stretch.period.has(month) })
  }

  claim every stretch in result { is_true_to(stretch, history) }
  claim are_consecutive(result)

  var stretches = List<Stretch>(), first: Int = whole.first
  for last in whole.first..=whole.last {
    // The months before `first` are in stretches, and those from it to `last` belong together.
    invariant whole.first <= first <= last and (last <= whole.last or first == last)
    invariant every month in whole.first..first {
      any stretch in stretches { stretch.period.has(month) }
    }

    invariant every month in first..last {
      standing_of(history, month) == standing_of(history, last)
    }

    invariant every stretch in stretches { is_true_to(stretch, history) }
    invariant are_consecutive(stretches)
    invariant if stretches.last() is some(previous) {
      previous.period.last + 1 == first
        and (last > whole.last or previous.standing != standing_of(history, last))
    }

    standing = standing_of(history, last)
    if last == whole.last or standing_of(history, last + 1) != standing {
      stretches.push(Stretch { period: Period { first, last }, standing })
      first = last + 1
    }
  }

  stretches
}

// This rounds down, so that 100% always means every month.
pub fn Coverage.percent(self) -> Int {
  claim if @worked == 0 {
    result == 0
  } else {
    result * @worked <= @covered * 100 < (result + 1) * @worked
  }

  claim if @covered < @worked { result < 100 }
  claim if @covered == @worked and @worked > 0 { result == 100 }

  if @worked == 0 { 0 } else { @covered * 100 / @worked }
}

pub fn Coverage.gaps(self) -> List<Period> {
  claim every month: Int {
    (any gap in result { gap.first <= month <= gap.last }) == is_marked(@stretches, month, :gap)
  }

  claim result.size == @stretches.count(stretch => stretch.standing is :gap)

  @stretches.filter(stretch => stretch.standing is :gap).map(stretch => stretch.period)
}
