// Takes months as in "2021-03".
pub fn dates(start: Str, end: Str) -> Dates {
  first = time.YearMonth.parse(start) else panic("not a month")
  last = time.YearMonth.parse(end) else panic("not a month")
  Dates {
    start_month: first.month,
    start_year: first.year,
    end_month: last.month,
    end_year: last.year,
  }
}

pub fn period(start: Str, end: Str) -> Period { dates(start, end).period() }

test "a period includes its first month and its last" {
  expect period("2020-12", "2021-01").size() == 2
  expect period("2020-12", "2021-01").label() == "Dec 2020 – Jan 2021"
  expect period("2020-05", "2020-05").size() == 1
  expect period("2020-05", "2020-05").label() == "May 2020"
}

test "periods overlap if they share a month, but not if they only meet" {
  spring = period("2020-03", "2020-05")
  expect spring.overlap(period("2020-05", "2021-01")) == period("2020-05", "2020-05")
  expect spring.overlap(period("2020-06", "2021-01")) is none
}

test "a month stops being in the future once it has begun somewhere" {
  april = dates("2027-01", "2027-04")
  expect april.reach_future(time.parse("2027-03-31T09:59:59Z") else never)
  expect not april.reach_future(time.parse("2027-03-31T10:00:00Z") else never)
}

test "a length is given in years and months" {
  expect [0, 1, 12, 13, 27].map(length_label)
    == ["0 months", "1 month", "1 year", "1 year 1 month", "2 years 3 months"]
}
