// Runs generated steps on the real server and on a plain model, and compares what the recruiter,
// the candidate and the referees are then sent. The model uses none of the server's counting.
import calls { Edit }
import server/scenarios { TestClient }
import ../share/months { Dates }
import ../share/ratings { Rating, Relationship }
import ../test/helpers/scenes { Scene, sent }
import ../test/helpers/users { invited }
import ./corrections { Changed, Correction }
import ./main { play }
import ./overview
import ./references
import ./reminders
import ./requests
import ./rows { Job, Reference }

// Ann has two checks. The first has Acme and Birch, and the second has Cedar.
table Place | check: Int {
  acme      | 0
  birch     | 0
  cedar     | 1
}

type Person = bo | cy | di

// Months count from January 2020. A span's two ends may come in either order.
type Offset = Int where 0 <= it < 16
data Span { one: Offset, other: Offset }

fn Span.has(self, month: Int) -> Bool { min(@one, @other) <= month <= max(@one, @other) }

fn Span.dates(self) -> Dates {
  (first, last) = (min(@one, @other), max(@one, @other))
  Dates {
    start_month: first % 12 + 1,
    start_year: 2020 + first / 12,
    end_month: last % 12 + 1,
    end_year: 2020 + last / 12,
  }
}

data Said { span: Span, relationship: Relationship, rating: Rating }

fn Said.reference(self) -> Reference {
  Reference { dates: @span.dates(), relationship: @relationship, rating: @rating, comment: "" }
}

// A referee is asked first, if they haven't been. Just before that, Ann may suggest them.
type Move = give(Said) | decline | withdraw | remind | correct_dates(Span)
data Step { place: Place, person: Person, move: Move, suggests: Bool = false }
type Steps = List<Step> where it.size <= 10

data Asked {
  id: Text,
  place: Place,
  person: Person,
  is_independent: Bool,
  said: Said? = none,
  has_declined: Bool = false,
  is_reminded: Bool = false,
}

data World {
  checks: List<Scene>,
  referees: List<TestClient>,
  held: List<Span>,  // by Place
  asked: List<Asked> = [],
  suggested: List<(Place, Person)> = [],
  corrected: List<(Place, Changed)> = [],
}

fn job_at(place: Place, span: Span) -> Job {
  Job { employer: place.name, title: "Designer", dates: span.dates() }
}

fn World.new(spans: [Span]) -> World {
  jobs = Place.all.map(place => job_at(place, spans[Int(place)]))
  first = sent(jobs[..2])
  checks: List<Scene> = [first, first.another("Cook", jobs[2..])]
  World { checks, referees: Person.all.map(it => invited(it.name).0), held: spans }
}

fn World.job(self, place: Place) -> Job { job_at(place, @held[Int(place)]) }

// Returns where the request is in `asked`.
fn World.ask_once(edit self, place: Place, person: Person, suggests: Bool) -> Int {
  if @asked.find_where(it => it.place == place and it.person == person) is some(at) { return at }
  scene = copy @checks[place.check]
  if suggests and not @suggested.has((place, person)) {
    _ = scene.suggest(@job(place), person.name, relationship: :boss)
    @suggested.push((place, person))
  }

  is_independent = not @suggested.any(it => it.0.check == place.check and it.1 == person)
  id = scene.ask(@job(place), person.name)
  @asked.push(Asked { id, place, person, is_independent })
  @asked.size - 1
}

fn World.apply(edit self, step: Step) {
  at = @ask_once(step.place, step.person, step.suggests)
  was = copy @asked[at]
  (scene, referee) = (copy @checks[step.place.check], copy @referees[Int(step.person)])
  match step.move {
    :give(said) => {
      change = Edit<Reference?>.of(was.said?.reference(), said.reference())
      _ = referee.send(Server.references.give(was.id, change))
      @asked[at] = Asked { ..was, said, has_declined: false }
    }
    :decline => {
      status = referee.post_call(Server.references.decline(was.id, "Not {was.id}")).status()
      expect status == if was.said is none { 200 } else { 400 }
      @asked[at].has_declined = was.said is none
    }
    :withdraw => {
      is_waiting = was.said is none and not was.has_declined
      status = scene.rita.post_call(Server.requests.withdraw(was.id)).status()
      expect status == if is_waiting { 200 } else { 400 }
      if is_waiting { _ = @asked.remove(at) }
    }
    :remind => {
      is_allowed = was.said is none and not was.is_reminded
      status = scene.ann.post_call(Server.reminders.from_candidate(was.id)).status()
      expect status == if is_allowed { 200 } else { 400 }
      if is_allowed { @asked[at].is_reminded = true }
    }
    :correct_dates(span) => @correct_dates(step.place, span)
  }
}

fn World.correct_dates(edit self, place: Place, span: Span) {
  (scene, before, after) = (copy @checks[place.check], @job(place), job_at(place, span))
  scene.send_back()
  scene.change(before, after)
  scene.send()
  @held[Int(place)] = span
  if before != after { @corrected.push((place, Changed { before, after })) }
}

// What's been said about one month of one position.
fn World.said_about(self, place: Place, month: Int) -> List<Said> {
  if not @held[Int(place)].has(month) { return [] }
  @asked.filter(it => it.place == place).filter_map(it => it.said).filter(it => it.span.has(month))
}

// A letter for each month: disputed, covered, gap, or a dot if it wasn't worked.
fn World.timeline(self, places: [Place]) -> List<Text> {
  List.filled_by(16, month => {
    ratings = places.map(place => @said_about(place, month).map(it => it.rating))
    Text(
      if ratings.any(given => (given.max() else 0) - (given.min() else 0) >= 2) {
        "d"
      } else if ratings.any(given => not given.is_empty()) {
        "c"
      } else if places.any(place => @held[Int(place)].has(month)) {
        "g"
      } else {
        "."
      }
    )
  })
}

fn expect_timeline(shown: Coverage, expected: [Text]) {
  var letters = List.filled(16, Text("."))
  for stretch in shown.stretches.filter(it => it.standing is not :between_positions) {
    for month in stretch.period.first..=stretch.period.last {
      letters[month - 2020 * 12] = stretch.standing.name.first_bytes(1)
    }
  }

  expect letters.join("") == expected.join("")
  expect shown.worked == expected.count(it => it != ".")
  expect shown.covered == expected.count(it => it == "c" or it == "d")
}

fn World.compare_check(self, number: Int) {
  (scene, places) = (@checks[number], Place.all.filter(it => it.check == number))
  asked = @asked.filter(it => it.place.check == number)
  found = scene.report()
  expect_timeline(found.coverage, @timeline(places))
  expect found.positions.size == places.size
  for place in places {
    position = found.positions.first_where(it => it.entry.job.employer == place.name)
      else panic("not listed")
    expect_timeline(position.coverage, @timeline([place]))
  }

  by_boss = List.filled_by(
    16,
    month => places.any(place => @said_about(place, month).any(it => it.relationship is :boss)),
  )
  expect found.covered_by_boss == by_boss.count(it => it)

  independently = List.filled_by(16, month => asked.any(it => {
    it.is_independent and @held[Int(it.place)].has(month) and it.said?.span.has(month) == true
  }))

  expect found.covered_independently == independently.count(it => it)

  changes = @corrected.filter(it => it.0.check == number).map(it => it.1)
  expect found.corrections
    == changes.map(it => Correction { changed: [it], removed: [], added: [], is_sent: true })

  listed = scene.rita.send(Server.overview.get(false))
  summary = listed.summaries.first_where(it => it.id == scene.id) else panic("not listed")
  expect (summary.asked, summary.answered) == (asked.size, asked.count(it => it.said is not none))
  expect summary.percent_covered == found.coverage.covered * 100 / found.coverage.worked
  expect summary.disputes == found.positions.sum(it => it.disputes.size)
  expect summary.is_history_changed == not changes.is_empty()
  expect listed.timelines.get(scene.id) == found.coverage

  told = scene.history().referees
  expect told.map(it => "{it.employer} {it.name} {it.has_answered}").sorted()
    == asked.map(it => "{it.place.name} {it.person.name} {it.said is not none}").sorted()

  reminded = asked.filter(it => it.is_reminded).map(it => it.id).sorted()
  referees = found.positions.flat_map(it => it.referees)
  expect told.filter(it => it.reminded_at is not none).map(it => it.id).sorted() == reminded
  expect referees.filter(it => it.candidate_reminded_at is not none).map(it => it.id).sorted()
    == reminded
}

fn World.compare(self) {
  for number in 0..2 { @compare_check(number) }
  for asked in @asked {
    reply = @referees[Int(asked.person)].send(Server.references.get(asked.id)).reply
    expect reply.reference() == asked.said?.reference()
    expect (reply == :declined("Not {asked.id}")) == asked.has_declined
  }
}

// It begins with two references for one position, so that even a short run has them overlap.
test "everyone is sent what a plain model says" (
  spans: [Span; 3],
  by_bo: Said,
  by_cy: Said,
  steps: Steps,
) with scenarios {
  set_time_limit(5m)
  play(() => {
    var world = World(spans)
    world.apply(Step { place: :acme, person: :bo, move: :give(by_bo), suggests: true })
    world.apply(Step { place: :acme, person: :cy, move: :give(by_cy) })
    world.compare()
    for step in steps {
      world.apply(step)
      world.compare()
    }
  })
}
