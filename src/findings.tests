import ../share/months { period }
import ../share/ratings { Rating }

fn says(name: Str, start: Str, end: Str, rating: Rating) -> Statement {
  Statement { name, opinion: Opinion { period: period(start, end), rating } }
}

test "a dispute takes two points' difference, over shared months of the position" {
  found = disputes(period("2020-01", "2020-12"), [
    says("Bo", "2019-01", "2020-06", 3),
    says("Cy", "2019-06", "2020-03", 5),
    says("Di", "2020-01", "2020-06", 4),   // only a point from each of them
    says("Eli", "2020-07", "2020-12", 1),  // there after they'd gone
    says("Flo", "2019-01", "2019-12", 1),  // there with them, but before the position
  ])
  expect found.map(it => "{it.higher.name}, {it.lower.name}: {it.period.label()}")
    == ["Cy, Bo: Jan 2020 – Mar 2020"]
}

test "two referees who share a name and say the same thing each have their own findings" {
  (year, twin) = (period("2020-01", "2020-12"), says("Bo", "2020-12", "2021-03", 5))
  statements = [copy twin, says("Cy", "2020-01", "2020-12", 1), twin]
  expect disputes(year, statements).map(it => it.period.label()) == ["Dec 2020", "Dec 2020"]
  expect mismatches(year, statements).map(it => it.months_outside) == [3, 3]
}

test "dates are a mismatch once three of their months are outside the position" {
  found = mismatches(period("2020-01", "2020-12"), [
    says("Bo", "2019-12", "2021-01", 3),
    says("Cy", "2019-11", "2021-01", 3),
    says("Di", "2015-01", "2015-12", 3),
  ])
  expect found.map(it => "{it.name} {it.months_outside}") == ["Cy 3", "Di 12"]
}
