// The scene that the tests of suggestions, holds and asking for names begin from, and a plain
// model of all three.
import calls { Seen }
import server/scenarios { TestClient }
import ../share/months { dates }
import ../test/helpers/emails { news_since, notices_to }
import ../test/helpers/samples { contact, giving, reference }
import ../test/helpers/scenes { Scene, opened }
import ../test/helpers/users { joined, signed_in }
import ./checks
import ./history { Entry, History }
import ./holds
import ./inbox
import ./main { play }
import ./names
import ./reminders
import ./report { Report }
import ./requests
import ./rows { Job }
import ./suggestions

// Rita's check on Ann, and her three positions, two of which have the same employer.
pub data Career {
  rita: TestClient,
  ann: TestClient,
  id: Text,
  acme: Entry,
  cook: Entry,
  chef: Entry,
}

// Ann hasn't sent them yet.
pub fn drafted_career() -> Career {
  Scene { rita, ann, id } = opened()
  [acme, cook, chef] = [
    Job { employer: "Acme", title: "Analyst", dates: dates("2018-01", "2020-12") },
    Job { employer: "Cedar", title: "Cook", dates: dates("2021-01", "2022-12") },
    Job { employer: "CEDAR", title: "Chef", dates: dates("2023-01", "2023-12") },
  ].map(job => Entry { id: ann.send(Server.history.add(id, job)), job }) else never
  Career { rita, ann, id, acme, cook, chef }
}

pub fn sent_career() -> Career {
  career = drafted_career()
  career.send()
  career
}

// She has sent only Acme and Cook, which make 60 months.
pub fn short_career() -> Career {
  career = drafted_career()
  career.ann.send(Server.history.remove(Seen.of(career.chef)))
  career.send()
  career
}

// Acme has two references. Bo, whom Ann suggested, covers 24 months as a boss. Cy, whom she didn't,
// covers 12 as a colleague, and they share 6.
pub fn referenced_career() -> Career {
  career = drafted_career()
  bo = career.suggest(career.acme, "Bo", relationship: :boss)
  career.send()
  (to_bo, to_cy) = (career.ask_suggested(career.acme, bo), career.ask(career.acme, "Cy"))
  _ = joined("Bo").send(giving(to_bo, reference("2018-01", "2019-12", 5, relationship: :boss)))
  _ = joined("Cy").send(giving(to_cy, reference("2019-07", "2020-06", 4)))
  career
}

pub fn Career.send(self) { (Scene { rita: @rita, ann: @ann, id: @id }).send() }
pub fn Career.send_back(self) { @rita.send(Server.checks.send_back(@id, "")) }
pub fn Career.close(self) { @rita.send(Server.checks.set_closed(@id, true)) }
pub fn Career.report(self) -> Report { @rita.send(Server.report.get(@id)) }
pub fn Career.history(self) -> History { @ann.send(Server.history.get(@id)) }

// Returns the suggestion's id.
pub fn Career.suggest(
  self,
  entry: Entry,
  name: Str,
  relationship: Relationship = :colleague,
) -> Text {
  @ann.send(Server.suggestions.add(entry.id, contact(name), relationship))
}

// Rita types them in. Returns the request's id.
pub fn Career.ask(self, entry: Entry, name: Str) -> Text {
  @rita.send(Server.requests.ask(Seen.of(entry), contact(name)))
}

pub fn Career.ask_suggested(self, entry: Entry, suggestion_id: Str) -> Text {
  @rita.send(Server.requests.ask_suggested(Seen.of(entry), suggestion_id))
}

pub fn Career.tick(self, entry: Entry) { @ann.send(Server.holds.set_ticked(entry.id, true)) }
pub fn Career.untick(self, entry: Entry) { @ann.send(Server.holds.set_ticked(entry.id, false)) }

pub fn Career.ask_for_names(self, entry: Entry) { @rita.send(Server.names.ask(entry.id)) }

pub fn Career.have_nobody_else(self, entry: Entry) {
  @ann.send(Server.names.have_nobody_else(entry.id))
}

// Ann and Rita have to be sent the same each time.
pub fn Career.leads(self, entry: Entry) -> Leads {
  found = @report().leads
  expect found == @history().leads
  copy found[entry.id]
}

pub fn Career.suggested(self, entry: Entry) -> List<Text> {
  @leads(entry).suggestions.map(it => Text(it.person.name))
}

// The months covered, worked, covered by a boss and covered independently.
pub fn figures(found: Report) -> (Int, Int, Int, Int) {
  (
    found.coverage.covered,
    found.coverage.worked,
    found.covered_by_boss,
    found.covered_independently,
  )
}

// ## Against a plain model
// The model is written from the ticket, and says of each step whether it's accepted.

table Place | employer: Str {
  acme      | "acme"
  cook      | "cedar"
  chef      | "cedar"
}

type Person = bo | cy

type Move =
  | suggest
  | unsuggest
  | tick
  | untick
  | ask
  | remind
  | candidate_reminds
  | withdraw
  | want_names
  | nobody_else
  | send_or_send_back
  | wait_a_little
  | wait_a_day

data Step { move: Move, place: Place, person: Person }

data Model {
  is_sent: Bool = true,
  minutes: Int = 0,
  suggestion_ids: Map<(Place, Person), Text> = Map(),
  request_ids: Map<(Place, Person), Text> = Map(),
  marks: Map<Text, rows.Origin> = Map(),
  reminded_at: Map<Text, Int> = Map(),
  candidate_reminded_at: Map<Text, Int> = Map(),
  ticked: List<Place> = [],
  wanted_at: Map<Place, Int> = Map(),
  answers: Map<Place, NamesAnswer> = Map(),
  news_at: List<Int> = [],
  mailed: List<Person> = [],
}

fn Career.entry(self, place: Place) -> Entry { copy [@acme, @cook, @chef][Int(place)] }

fn Model.holds(self, place: Place) -> Bool { @ticked.any(it => it.employer == place.employer) }

fn Model.has_passed(self, minutes: Int, since: Int?) -> Bool {
  @minutes - (since else return true) >= minutes
}

fn Model.add_news(edit self) {
  if @is_sent and @has_passed(10, @news_at.last()) { @news_at.push(@minutes) }
}

// A broken rule fails too, but as the server's own fault.
fn is_refusal(error: calls.CallError) -> Bool { error.kind is :invalid | :not_found }

fn Model.apply(edit self, career: Career, step: Step) {
  (Career { rita, ann, .. }, Step { move, place, person }) = (career, step)
  entry = career.entry(place)
  pair = (place, person)
  suggestion_id = copy (@suggestion_ids.get(pair) else "none")
  request_id = copy (@request_ids.get(pair) else "none")
  (is_suggested, is_asked) = (@suggestion_ids.has(pair), @request_ids.has(pair))
  suggested_at = Place.all.filter(it => @suggestion_ids.has((it, person)))
  is_held = @holds(place) or suggested_at.any(it => @holds(it))
  match move {
    :suggest if is_suggested or is_asked =>
      expect career.suggest(entry, person.name) fails e and is_refusal(e)
    :suggest => {
      @suggestion_ids[pair] = career.suggest(entry, person.name)
      if @answers.has(place) { @answers[place] = :suggested }
      @add_news()
    }
    :unsuggest if is_asked or not is_suggested =>
      expect ann.send(Server.suggestions.remove(suggestion_id)) fails e and is_refusal(e)
    :unsuggest => {
      ann.send(Server.suggestions.remove(suggestion_id))
      _ = @suggestion_ids.swap_remove(pair)
    }
    :tick => {
      career.tick(entry)
      @ticked.push(place)
    }
    :untick => {
      career.untick(entry)
      if @ticked.has(place) { @add_news() }
      @ticked.retain(it => it != place)
    }
    :ask if is_asked or is_held or not @is_sent =>
      expect career.ask(entry, person.name) fails e and is_refusal(e)
    :ask => {
      id = career.ask(entry, person.name)
      is_marked = @request_ids.any((key, other) => key.1 == person and @marks[other] == :suggested)
      @request_ids[pair] = id
      @marks[id] = if suggested_at.is_empty() and not is_marked { :independent } else { :suggested }
      @mailed.push(person)
    }
    :remind if is_asked and not is_held and @has_passed(24 * 60, @reminded_at.get(request_id)) => {
      rita.send(Server.reminders.to_referee(request_id))
      @reminded_at[request_id] = @minutes
      @mailed.push(person)
    }
    :remind => expect rita.send(Server.reminders.to_referee(request_id)) fails e and is_refusal(e)
    :candidate_reminds => {
      reminding = Server.reminders.from_candidate(request_id)
      if is_asked and not is_held and @has_passed(72 * 60, @candidate_reminded_at.get(request_id)) {
        ann.send(reminding)
        @candidate_reminded_at[request_id] = @minutes
        @mailed.push(person)
      } else {
        expect ann.send(reminding) fails e and is_refusal(e)
      }
    }
    :withdraw => if @request_ids.swap_remove(pair) is some(id) {
      rita.send(Server.requests.withdraw(id))
    }
    :want_names if @is_sent and @has_passed(24 * 60, @wanted_at.get(place)) => {
      career.ask_for_names(entry)
      @wanted_at[place] = @minutes
      @answers[place] = :waiting
    }
    :want_names => expect career.ask_for_names(entry) fails e and is_refusal(e)
    :nobody_else if @answers.get(place) == :waiting => {
      career.have_nobody_else(entry)
      @answers[place] = :nobody_else
      @add_news()
    }
    :nobody_else => expect career.have_nobody_else(entry) fails e and is_refusal(e)
    :send_or_send_back => {
      if @is_sent { career.send_back() } else { career.send() }
      @is_sent = not @is_sent
    }
    :wait_a_little | :wait_a_day => {
      minutes = if move is :wait_a_day { 24 * 60 } else { 6 }
      scenarios.wait(1m * minutes)
      @minutes += minutes
    }
  }
}

fn Model.compare(self, career: Career) {
  found = career.report()
  expect found.leads == career.history().leads and found.corrections.is_empty()
  for place in Place.all {
    shown = found.leads[career.entry(place).id]
    expect (shown.is_ticked, shown.is_on_hold) == (@ticked.has(place), @holds(place))
    expect shown.names == @answers.get(place)
    people = Person.all.filter(it => @suggestion_ids.has((place, it)))
    expect shown.suggestions.map(it => "{it.person.name} {it.is_asked}").sorted()
      == people.map(it => "{it.name} {@request_ids.has((place, it))}")
  }

  expect found.asked == @request_ids.size
  expect found.positions.flat_map(it => it.referees).all(it => it.origin == @marks[it.id])
  for referee in career.history().referees {
    expect (referee.reminded_at is not none) == @candidate_reminded_at.has(referee.id)
  }

  expect (career.ann.send(Server.inbox.list())[0].progress is :to_do)
    == (not @is_sent or @answers.values().has(:waiting))
}

fn compare_with_model(steps: [Step]) {
  play(() => {
    var career = sent_career(), model = Model {}
    since = scenarios.checkpoint()
    for step in steps {
      model.apply(career, step)

      // A session lasts for 30 days, and a run can be longer.
      if step.move is :wait_a_day {
        career = Career { ..career, rita: signed_in("Rita"), ann: signed_in("Ann") }
      }

      scenarios.wait(2s)  // so that any email has gone
      model.compare(career)
    }

    expect news_since(since) == model.news_at.size
    for person in Person.all {
      expect notices_to(person.name, since).size == model.mailed.count(it => it == person)
    }
  })
}

test "suggestions, holds, names and their emails follow a plain model" (steps: [Step; 40])
    with scenarios {
  set_time_limit(5m)
  compare_with_model(steps)
}

test "they follow it through a month of trying to remind each day" with scenarios {
  set_time_limit(5m)
  var moves: List<Move> = [:suggest, :ask]
  for _ in 0..31 { moves.extend([Move.candidate_reminds, :remind, :wait_a_day]) }
  compare_with_model(moves.map(move => Step { move, place: :acme, person: :bo }))
}

// With one person and only these moves, a run often asks someone whose suggestion has gone.
test "marks follow it as one person is suggested, removed, asked and withdrawn" (
  steps: [(u8, Place); 30],
) with scenarios {
  set_time_limit(5m)
  moves: List<Move> = [:suggest, :unsuggest, :ask, :withdraw]
  compare_with_model(steps.map(((move, place)) => Step {
    move: moves[Int(move) % moves.size],
    place,
    person: :bo,
  }))
}
