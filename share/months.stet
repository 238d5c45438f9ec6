// Months, and the periods that they make up.
import time

pub type Year = Int where 1950 <= it <= 9999, "Enter a year from 1950 on, such as 2019."
pub type MonthOfYear = Int where 1 <= it <= 12, "Choose a month."

// Months are numbered from January of the year 0, so that they can be compared and counted.
pub type Month = Int where 0 <= it < 120_000

pub fn month_of(year: time.Year, month: MonthOfYear) -> Month {
  claim result / 12 == year and result % 12 == month - 1

  year * 12 + month - 1
}

// The latest month that has begun anywhere on Earth, since the server doesn't know where people
// are.
pub fn latest_month(now: Moment) -> Month {
  today = time.date(now + 14h)
  month_of(today.year, today.month)
}

// As in "Mar 2021".
pub fn month_label(month: Month) -> Text {
  "{time.month_names[month % 12].first_bytes(3)} {month / 12}"
}

// As in "2 years 3 months".
pub fn length_label(months: Int) -> Text {
  (years, rest) = (months / 12, months % 12)
  if years == 0 { return rest.with_noun("month", "months") }
  if rest == 0 { return years.with_noun("year", "years") }
  "{years.with_noun("year", "years")} {rest.with_noun("month", "months")}"
}

// A run of months, including both its first and its last.
pub data Period { first: Month, last: Month } where first <= last

pub fn Period.has(self, month: Int) -> Bool { @first <= month <= @last }
pub fn Period.size(self) -> Int { @last - @first + 1 }

// Returns the months that are in both, or none if there aren't any.
pub fn Period.overlap(self, other: Period) -> Period? {
  claim every month: Int {
    (result is some(both) and both.has(month)) == (@has(month) and other.has(month))
  }

  (first, last) = (max(@first, other.first), min(@last, other.last))
  if first <= last { Period { first, last } } else { none }
}

pub fn Period.label(self) -> Text {
  if @first == @last { month_label(@first) } else { "{month_label(@first)} – {month_label(@last)}" }
}

pub fn Period.label_with_length(self) -> Text { "{@label()} · {length_label(@size())}" }

// A period as people enter it.
pub data Dates {
  start_month: MonthOfYear,
  start_year: Year,
  end_month: MonthOfYear,
  end_year: Year,
}
  where month_of(start_year, start_month) <= month_of(end_year, end_month),
    "The last month can't be before the first."

pub fn Dates.period(self) -> Period {
  // The claims about a report call this too, so they wouldn't notice a mistake in it.
  claim result.first == @start_year * 12 + @start_month - 1
  claim result.last == @end_year * 12 + @end_month - 1

  Period { first: month_of(@start_year, @start_month), last: month_of(@end_year, @end_month) }
}

pub fn Dates.reach_future(self, now: Moment) -> Bool { @period().last > latest_month(now) }
