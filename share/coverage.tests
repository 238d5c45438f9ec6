import ./months { period }

fn opinion(start: Str, end: Str, rating: Rating = 4) -> Opinion {
  Opinion { period: period(start, end), rating }
}

fn year_2020(opinions: List<Opinion>) -> Tenure {
  Tenure { period: period("2020-01", "2020-12"), opinions }
}

fn described(history: [Tenure]) -> List<Text> {
  of_history(history).stretches.map(stretch => "{stretch.period.label()} {stretch.standing.name}")
}

test "a month that two referees share counts once" {
  found = of_history([year_2020([opinion("2020-01", "2020-06"), opinion("2020-04", "2020-08")])])
  expect (found.covered, found.worked, found.percent()) == (8, 12, 66)
  expect found.gaps() == [period("2020-09", "2020-12")]
}

test "a referee's months outside the position don't count, even in the next one" {
  later = Tenure { period: period("2021-03", "2021-08"), opinions: [] }
  history = [later, year_2020([opinion("2020-11", "2021-08"), opinion("2015-01", "2019-12")])]
  expect (of_history(history).covered, of_history(history).worked) == (2, 18)
  expect described(history) == [
    "Jan 2020 – Oct 2020 gap",
    "Nov 2020 – Dec 2020 covered",
    "Jan 2021 – Feb 2021 between_positions",
    "Mar 2021 – Aug 2021 gap",
  ]
}

test "a month in two positions counts once, and is covered by either" {
  side_job = Tenure {
    period: period("2020-10", "2021-03"),
    opinions: [opinion("2020-10", "2021-01")],
  }

  found = of_history([year_2020([opinion("2020-09", "2020-10")]), side_job])
  expect (found.covered, found.worked) == (5, 15)
}

test "ratings two points apart are disputed, but only in the months that they share" {
  opinions = [
    opinion("2020-01", "2020-06", 5), opinion("2020-06", "2021-06", 3),
    opinion("2020-01", "2020-12", 4),
  ]
  expect described([year_2020(opinions)])
    == ["Jan 2020 – May 2020 covered", "Jun 2020 disputed", "Jul 2020 – Dec 2020 covered"]
}

test "referees of different positions never disagree" {
  history = [
    year_2020([opinion("2020-01", "2020-12", 5)]),
    year_2020([opinion("2020-01", "2020-12", 1)]),
  ]
  expect described(history) == ["Jan 2020 – Dec 2020 covered"]
}

test "an empty history has nothing to cover" {
  expect of_history([]) == Coverage {} and Coverage {}.percent() == 0
}
