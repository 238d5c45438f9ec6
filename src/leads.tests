// Runs generated steps on the real server and on a plain model of NOTES.md's rules for suggestions,
// holds, marks, asking for names and both kinds of reminder, with the emails that those cause.
import calls
import server/scenarios
import ../test/helpers/emails { news_since, notices_to }
import ../test/helpers/samples { analyst, chef, cook }
import ../test/helpers/scenes { Scene, sent }
import ../test/helpers/users { signed_in }
import ./inbox
import ./main { play }
import ./rows { Job }

table Place | employer: Str {
  acme      | "acme"
  cook      | "cedar"
  chef      | "cedar"
}

type Person = bo | cy

type Move =
  | suggest
  | unsuggest
  | tick
  | untick
  | ask
  | remind
  | candidate_reminds
  | withdraw
  | want_names
  | nobody_else
  | send_or_send_back
  | wait_a_little
  | wait_a_day

data Step { move: Move, place: Place, person: Person }

data Model {
  is_sent: Bool = true,
  minutes: Int = 0,
  suggestion_ids: Map<(Place, Person), Text> = Map(),
  request_ids: Map<(Place, Person), Text> = Map(),
  marks: Map<Text, rows.Origin> = Map(),
  reminded_at: Map<Text, Int> = Map(),
  candidate_reminded_at: Map<Text, Int> = Map(),
  ticked: List<Place> = [],
  wanted_at: Map<Place, Int> = Map(),
  answers: Map<Place, NamesAnswer> = Map(),
  news_at: List<Int> = [],
  mailed: List<Person> = [],
}

fn Place.job(self) -> Job { copy [analyst, cook, chef][Int(self)] }

fn Model.holds(self, place: Place) -> Bool { @ticked.any(it => it.employer == place.employer) }

fn Model.has_passed(self, minutes: Int, since: Int?) -> Bool {
  @minutes - (since else return true) >= minutes
}

fn Model.add_news(edit self) {
  if @is_sent and @has_passed(10, @news_at.last()) { @news_at.push(@minutes) }
}

// A broken rule fails too, but as the server's own fault.
fn is_refusal(error: calls.CallError) -> Bool { error.kind is :invalid | :not_found }

// Takes the step on the server too, and expects it to be accepted just when the model accepts it.
fn Model.apply(edit self, scene: Scene, step: Step) {
  Step { move, place, person } = step
  job = place.job()
  pair = (place, person)
  suggestion_id = copy (@suggestion_ids.get(pair) else "none")
  request_id = copy (@request_ids.get(pair) else "none")
  (is_suggested, is_asked) = (@suggestion_ids.has(pair), @request_ids.has(pair))
  suggested_at = Place.all.filter(it => @suggestion_ids.has((it, person)))
  is_held = @holds(place) or suggested_at.any(it => @holds(it))
  match move {
    :suggest if is_suggested or is_asked =>
      expect scene.suggest(job, person.name) fails e and is_refusal(e)
    :suggest => {
      @suggestion_ids[pair] = scene.suggest(job, person.name)
      if @answers.has(place) { @answers[place] = :suggested }
      @add_news()
    }
    :unsuggest if is_asked or not is_suggested =>
      expect scene.unsuggest(suggestion_id) fails e and is_refusal(e)
    :unsuggest => {
      scene.unsuggest(suggestion_id)
      _ = @suggestion_ids.swap_remove(pair)
    }
    :tick => {
      scene.tick(job)
      @ticked.push(place)
    }
    :untick => {
      scene.untick(job)
      if @ticked.has(place) { @add_news() }
      @ticked.retain(it => it != place)
    }
    :ask if is_asked or is_held or not @is_sent =>
      expect scene.ask(job, person.name) fails e and is_refusal(e)
    :ask => {
      id = scene.ask(job, person.name)
      is_marked = @request_ids.any((key, other) => key.1 == person and @marks[other] == :suggested)
      @request_ids[pair] = id
      @marks[id] = if suggested_at.is_empty() and not is_marked { :independent } else { :suggested }
      @mailed.push(person)
    }
    :remind if is_asked and not is_held and @has_passed(24 * 60, @reminded_at.get(request_id)) => {
      scene.remind_as_rita(request_id)
      @reminded_at[request_id] = @minutes
      @mailed.push(person)
    }
    :remind => expect scene.remind_as_rita(request_id) fails e and is_refusal(e)
    :candidate_reminds => {
      if is_asked and not is_held and @has_passed(72 * 60, @candidate_reminded_at.get(request_id)) {
        scene.remind_as_ann(request_id)
        @candidate_reminded_at[request_id] = @minutes
        @mailed.push(person)
      } else {
        expect scene.remind_as_ann(request_id) fails e and is_refusal(e)
      }
    }
    :withdraw => if @request_ids.swap_remove(pair) is some(id) { scene.withdraw(id) }
    :want_names if @is_sent and @has_passed(24 * 60, @wanted_at.get(place)) => {
      scene.ask_for_names(job)
      @wanted_at[place] = @minutes
      @answers[place] = :waiting
    }
    :want_names => expect scene.ask_for_names(job) fails e and is_refusal(e)
    :nobody_else if @answers.get(place) == :waiting => {
      scene.have_nobody_else(job)
      @answers[place] = :nobody_else
      @add_news()
    }
    :nobody_else => expect scene.have_nobody_else(job) fails e and is_refusal(e)
    :send_or_send_back => {
      if @is_sent { scene.send_back() } else { scene.send() }
      @is_sent = not @is_sent
    }
    :wait_a_little | :wait_a_day => {
      minutes = if move is :wait_a_day { 24 * 60 } else { 6 }
      scenarios.wait(1m * minutes)
      @minutes += minutes
    }
  }
}

fn Model.compare(self, scene: Scene) {
  found = scene.report()
  expect found.leads == scene.history().leads and found.corrections.is_empty()
  for place in Place.all {
    shown = found.leads[scene.entry(place.job()).id]
    expect (shown.is_ticked, shown.is_on_hold) == (@ticked.has(place), @holds(place))
    expect shown.names == @answers.get(place)
    people = Person.all.filter(it => @suggestion_ids.has((place, it)))
    expect shown.suggestions.map(it => "{it.person.name} {it.is_asked}").sorted()
      == people.map(it => "{it.name} {@request_ids.has((place, it))}")
  }

  expect found.asked == @request_ids.size
  expect found.positions.flat_map(it => it.referees).all(it => it.origin == @marks[it.id])
  for referee in scene.history().referees {
    expect (referee.reminded_at is not none) == @candidate_reminded_at.has(referee.id)
  }

  expect (scene.ann.send(Server.inbox.list())[0].progress is :to_do)
    == (not @is_sent or @answers.values().has(:waiting))
}

fn compare_with_model(steps: [Step]) {
  play(() => {
    var scene = sent([analyst, cook, chef]), model = Model {}
    since = scenarios.checkpoint()
    for step in steps {
      model.apply(scene, step)

      // A session lasts for 30 days, and a run can be longer.
      if step.move is :wait_a_day {
        scene = Scene { ..scene, rita: signed_in("Rita"), ann: signed_in("Ann") }
      }

      scenarios.wait(2s)  // so that any email has gone
      model.compare(scene)
    }

    expect news_since(since) == model.news_at.size
    for person in Person.all {
      expect notices_to(person.name, since).size == model.mailed.count(it => it == person)
    }
  })
}

test "suggestions, holds, names and their emails follow a plain model" (steps: [Step; 40])
    with scenarios {
  set_time_limit(5m)
  compare_with_model(steps)
}

test "they follow it through a month of trying to remind each day" with scenarios {
  set_time_limit(5m)
  var moves: List<Move> = [:suggest, :ask]
  for _ in 0..31 { moves.extend([Move.candidate_reminds, :remind, :wait_a_day]) }
  compare_with_model(moves.map(move => Step { move, place: :acme, person: :bo }))
}

// With one person and only these moves, a run often asks someone whose suggestion has gone.
test "marks follow it as one person is suggested, removed, asked and withdrawn" (
  steps: [(u8, Place); 30],
) with scenarios {
  set_time_limit(5m)
  moves: List<Move> = [:suggest, :unsuggest, :ask, :withdraw]
  compare_with_model(steps.map(((move, place)) => Step {
    move: moves[Int(move) % moves.size],
    place,
    person: :bo,
  }))
}
