// These tests break each rule in `State.rules` on purpose. The mutations never do, so nothing else
// would notice if a rule were weakened or removed.
import ../test/helpers/samples { contact, job, reference }

// Rita's check on Ann.
fn sample_check() -> Check {
  Check {
    recruiter_id: "rita",
    candidate: contact("Ann"),
    vacancy: "Cook",
    opened_at: Moment.epoch(),
  }
}

fn account_of(name: Str) -> Account { Account { name, email: contact(name).email } }

fn sample_state() -> State {
  var sample = State {}
  for id in ["ann", "bo", "cy", "rita", "rob"] { sample.accounts.insert(id, account_of(id)) }
  sample.checks.insert("check", sample_check())
  sample.positions.insert("acme", position_at("Acme"))
  sample
}

// The same, once Ann has sent her history.
fn sent_state() -> State {
  var sample = sample_state()
  sample.checks.put("check", Check { ..sample_check(), history: :sent })
  sample
}

// The same, once Rita has asked Bo about Acme.
fn asked_state() -> State {
  var sample = sent_state()
  sample.requests.insert("request", request_to("Bo"))
  sample
}

// The same, once Bo has given a reference.
fn answered_state() -> State {
  var sample = asked_state()
  sample.references.insert("request", rated_by("bo", 2))
  sample
}

fn rated_by(user_id: Str, rating: Int) -> Private<GivenReference> {
  Private(user_id, GivenReference {
    reference: reference("1965-01", "1966-01", rating),
    given_at: Moment.epoch(),
  })
}

fn request_to(name: Str) -> Request {
  Request {
    check_id: "check",
    position_id: "acme",
    referee: contact(name),
    asked_at: Moment.epoch(),
    origin: :independent,
  }
}

// These tests take place in January 1970.
fn position_at(employer: Str, end: Str = "1969-12") -> Position {
  Position { check_id: "check", job: job(employer, "1965-01", end) }
}

fn role_of(user_id: Str) -> Role {
  match user_id {
    "admin" => :admin
    "rita" | "rob" => :recruiter
    else => :member
  }
}

// Returns the name of the rule that `user_id` would break by making this edit, or "" if none.
fn broken_by(user_id: Str, before: State, make_edit: fn(edit State), role: Role? = none) -> Text {
  var after = copy before
  var tx = saved_state.fake_tx(user_id, Moment.epoch(), (role else role_of(user_id)).rank())
  make_edit(edit after)
  saved_state.run_rules(before, after, edit tx)
  if tx.broken_rule is some(rule) { "{rule.text()}" } else { "" }
}

test "only an admin can set someone else's details" {
  renamed = Account { ..account_of("ann"), name: "Annie" }
  expect broken_by(each("ann", "admin"), sample_state(), db => db.accounts.put("ann", renamed))
    == ""
  expect broken_by("rita", sample_state(), db => db.accounts.put("ann", renamed))
    == "only an admin can set someone else's details"
}

test "nobody takes over another address" {
  expect broken_by(
    each("ann", "admin"),
    sample_state(),
    db => db.accounts.put("ann", account_of("di")),
  ) == "nobody takes over another address"
}

test "nobody gets an account without being asked or invited" {
  rule = "nobody gets an account without being asked or invited"
  expect broken_by("new", asked_state(), db => db.accounts.put("new", account_of("eve"))) == rule
  asked = account_of(each("ann", "bo"))
  expect broken_by(
    "new",
    closed_state(),
    db => db.accounts.put("new", asked),
    role: each(Role.member, :recruiter),
  ) == rule
}

test "an account has the address that it signs in with" {
  expect broken_by("mal", asked_state(), db => db.accounts.put("mal", account_of("bo")))
    == "an account has the address that it signs in with"
}

test "only a recruiter opens a check, and in their own name" {
  expect broken_by("rita", sample_state(), db => db.checks.put("new", sample_check())) == ""
  for user_id in ["rob", "bo"] {
    forged = Check { ..sample_check(), recruiter_id: "bo" }
    expect broken_by(user_id, sample_state(), db => db.checks.put("new", forged))
      == "only a recruiter opens a check, and in their own name"
  }
}

test "a check's recruiter and candidate never change" {
  other = contact("Amy")
  changed = each(
    Check { ..sample_check(), recruiter_id: "rob" },
    Check { ..sample_check(), candidate: other },
  )
  expect broken_by("rob", sample_state(), db => db.checks.put("check", changed))
    == "a check's recruiter and candidate never change"
}

test "nobody checks themselves" {
  on_herself = Check { ..sample_check(), candidate: contact("Rita") }
  expect broken_by("rita", sample_state(), db => db.checks.put("new", on_herself))
    == "nobody checks themselves"
}

test "only its recruiter runs a check" {
  rule = "only its recruiter runs a check"
  sent = Check { ..sample_check(), history: :sent }
  expect broken_by("ann", sample_state(), db => db.checks.put("check", sent)) == ""
  expect broken_by("bo", sample_state(), db => db.checks.put("check", sent)) == rule
  kept = sending_of(position_at("Acme"))
  expect broken_by("rita", sent_state(), db => send_back(edit db, kept, status: :unsent)) == ""
  for other in ["ann", "rob", "admin"] {
    expect broken_by(other, sent_state(), db => db.checks.put("check", sample_check())) == rule
  }
}

test "a recruiter who is demoted loses their say" {
  closed = Check { ..sample_check(), is_closed: true }
  expect broken_by("rita", sample_state(), db => db.checks.put("check", closed), role: :member)
    == "only its recruiter runs a check"
  expect broken_by(
    "rita",
    sent_state(),
    db => db.requests.put("new", request_to("Cy")),
    role: :member,
  ) == "only the recruiter asks referees"
}

test "a candidate changes nothing else as they send their history" {
  sent = Check { ..sample_check(), history: :sent }
  changed = each(Check { ..sent, is_closed: true }, Check { ..sent, vacancy: "Chef" })
  expect broken_by("ann", sample_state(), db => db.checks.put("check", changed))
    == "only its recruiter runs a check"
}

test "only the candidate sends their history" {
  sent = Check { ..sample_check(), history: :sent }
  id = each("check", "new")
  expect broken_by("rita", sample_state(), db => db.checks.put(id, sent))
    == "only the candidate sends their history"
}

test "only the candidate writes their history, until they send it" {
  rule = "only the candidate writes their history, until they send it"
  (id, birch) = (each("acme", "new"), position_at("Birch"))
  expect broken_by("ann", sample_state(), db => db.positions.put(id, birch)) == ""
  expect broken_by("rita", sample_state(), db => db.positions.put(id, birch)) == rule
  expect broken_by("ann", sent_state(), db => db.positions.put(id, birch)) == rule
  expect broken_by("ann", sent_state(), db => db.positions.remove("acme")) == rule
}

test "no position reaches into the future" {
  expect broken_by(
    "ann",
    sample_state(),
    db => db.positions.put("acme", position_at("Acme", end: "1970-02")),
  ) == "no position reaches into the future"
}

test "a position that a referee was asked about stays" {
  rule = "a position that a referee was asked about stays"
  var sent_back = asked_state()
  sent_back.checks.put("check", Check { ..sample_check(), history: :sent_back("") })
  shorter = position_at("Acme", end: "1966-01")
  expect broken_by("ann", sent_back, db => db.positions.put("acme", shorter)) == ""
  expect broken_by("ann", sent_back, db => db.positions.put("acme", position_at("Birch"))) == rule
  expect broken_by("ann", sent_back, db => db.positions.remove("acme")) == rule
}

fn sending_of(position: Position) -> Sending {
  Sending { jobs: Map.of_pairs([("acme", position.job)]) }
}

fn send_back(edit db: State, kept: Sending?, status: rows.HistoryStatus = :sent_back("")) {
  db.checks.put("check", Check { ..sample_check(), history: status })
  if kept is some(sending) { db.sendings.put(("check", 0), sending) }
}

test "a sent history is kept before it can change" {
  (sent, shorter) =
    (sending_of(position_at("Acme")), sending_of(position_at("Acme", end: "1966-01")))
  status = each(rows.HistoryStatus.unsent, :sent_back(""))
  expect broken_by("rita", sent_state(), db => send_back(edit db, sent, status: status)) == ""
  for kept in [none, some(shorter), some(Sending { jobs: Map() })] {
    expect broken_by("rita", sent_state(), db => send_back(edit db, kept, status: status))
      == "a sent history is kept before it can change"
  }
}

test "nobody makes up, edits or drops a sending" {
  (rule, who) = ("nobody makes up, edits or drops a sending", each("ann", "rita", "admin"))
  var before = sent_state()
  before.sendings.insert(("check", 0), sending_of(position_at("Birch")))
  acme = sending_of(position_at("Acme"))
  for number in [0, 1] {
    expect broken_by(who, before, db => db.sendings.put(("check", number), acme)) == rule
  }

  expect broken_by(who, before, db => db.sendings.remove(("check", 0))) == rule
  keeping_two = broken_by("rita", sent_state(), db => {
    send_back(edit db, acme)
    db.sendings.put(("check", 1), acme)
  })

  expect keeping_two == rule
}

fn suggestion_of(name: Str) -> Suggestion {
  Suggestion { check_id: "check", position_id: "acme", person: contact(name), relationship: :boss }
}

// Ann has also suggested Bo for Acme.
fn with_suggestion(take sample: State) -> State {
  sample.suggestions.insert("suggestion", suggestion_of("Bo"))
  sample
}

test "only the candidate suggests people" {
  rule = "only the candidate suggests people"
  for (who, before, broken) in [
    ("ann", sample_state(), ""),
    ("ann", sent_state(), ""),
    ("ann", closed_state(), rule),
    ("rita", sent_state(), rule),
    ("admin", sent_state(), rule),
    ("bo", sent_state(), rule),
  ] {
    expect broken_by(who, before, db => db.suggestions.put("new", suggestion_of("Cy"))) == broken
    expect broken_by(who, with_suggestion(copy before), db => db.suggestions.remove("suggestion"))
      == broken
  }
}

test "neither the candidate nor the recruiter is suggested" {
  suggestion = suggestion_of(each("Ann", "Rita"))
  expect broken_by("ann", sent_state(), db => db.suggestions.put("new", suggestion))
    == "neither the candidate nor the recruiter is suggested"
}

test "a suggestion is never edited, and stays while it has a request" {
  rule = "a suggestion is never edited, and stays while it has a request"
  (unasked, asked) = (with_suggestion(sent_state()), with_suggestion(asked_state()))
  expect broken_by("ann", unasked, db => db.suggestions.put("suggestion", suggestion_of("Cy")))
    == rule
  expect broken_by("ann", asked, db => db.suggestions.remove("suggestion")) == rule
}

test "a suggestion has a position, and goes with it" {
  stray = Suggestion { ..suggestion_of("Bo"), position_id: "elsewhere" }
  expect broken_by("ann", sent_state(), db => db.suggestions.put("new", stray))
    == "every row belongs to a check"
  rule = "nothing is left of what's deleted"
  expect broken_by("ann", with_suggestion(sample_state()), db => db.positions.remove("acme"))
    == rule
  expect broken_by("rita", with_suggestion(closed_state()), db => remove_rows(edit db)) == rule
}

fn want_names(edit db: State, answer: rows.NamesAnswer, ago: Duration = 0s, id: Str = "acme") {
  db.names_wanted.put(("check", id), NamesWanted { asked_at: Moment.epoch() - ago, answer })
}

// Rita has also asked for names for Acme.
fn with_names_wanted(take sample: State, ago: Duration = 0s) -> State {
  want_names(edit sample, :waiting, ago: ago)
  sample
}

test "only the recruiter asks for names, once in 24 hours, and only the candidate answers" {
  rule = "only the recruiter asks for names, once in 24 hours, and only the candidate answers"
  for (who, before, broken) in [
    ("rita", sent_state(), ""),
    ("rita", with_names_wanted(sent_state(), ago: 24h), ""),
    ("rita", with_names_wanted(sent_state(), ago: 23h), rule),
    ("rita", sample_state(), rule),
    ("rob", sent_state(), rule),
    ("ann", sent_state(), rule),
  ] {
    expect broken_by(who, before, db => want_names(edit db, :waiting)) == broken
  }

  waiting = with_names_wanted(sent_state())
  expect broken_by("ann", waiting, db => want_names(edit db, :nobody_else)) == ""
  expect broken_by("rita", waiting, db => want_names(edit db, :nobody_else)) == rule
  expect broken_by("ann", sent_state(), db => want_names(edit db, :nobody_else)) == rule
  expect broken_by("rita", waiting, db => db.names_wanted.remove(("check", "acme"))) == rule
}

test "asking for names has a position, and goes with it" {
  expect broken_by("rita", sent_state(), db => want_names(edit db, :waiting, id: "elsewhere"))
    == "every row belongs to a check"
  expect broken_by("ann", with_names_wanted(sample_state()), db => db.positions.remove("acme"))
    == "nothing is left of what's deleted"
}

test "only the candidate has news, and its time goes with the check" {
  (rule, now) = ("only the candidate has news", Moment.epoch())
  expect broken_by("ann", sent_state(), db => db.last_news.put("check", now)) == ""
  expect broken_by("rita", sent_state(), db => db.last_news.put("check", now)) == rule
  expect broken_by("ann", closed_state(), db => db.last_news.put("check", now)) == rule

  var before = closed_state()
  before.last_news.insert("check", now)
  expect broken_by("ann", before, db => db.last_news.remove("check")) == rule
  expect broken_by("rita", before, db => remove_rows(edit db))
    == "nothing is left of what's deleted"
}

// Ann has also ticked Acme.
fn with_tick(take sample: State) -> State {
  sample.ticks.insert(("check", "acme"), Tick {})
  sample
}

test "only the candidate ticks or unticks a position" {
  rule = "only the candidate ticks or unticks a position"
  for (who, before, broken) in [
    ("ann", sent_state(), ""),
    ("ann", closed_state(), rule),
    ("rita", sent_state(), rule),
    ("admin", sent_state(), rule),
    ("bo", asked_state(), rule),
  ] {
    expect broken_by(who, before, db => db.ticks.put(("check", "acme"), Tick {})) == broken
    expect broken_by(who, with_tick(copy before), db => db.ticks.remove(("check", "acme")))
      == broken
  }
}

test "no request or reminder is made against a hold" {
  rule = "no request or reminder is made against a hold"
  reminded = Request { ..request_to("Bo"), reminded_at: Moment.epoch() }
  var before = each(sent_state(), asked_state())
  expect broken_by("rita", with_tick(copy before), db => db.requests.put("request", reminded))
    == rule

  before.ticks.insert(("check", "other"), Tick {})
  for (employer, broken) in [("ACME", rule), ("Birch", "")] {
    before.positions.put("other", position_at(employer))
    expect broken_by("rita", before, db => db.requests.put("request", reminded)) == broken
  }

  before.suggestions.insert("suggestion", Suggestion {
    ..suggestion_of("Bo"),
    position_id: "other",
  })

  expect broken_by("rita", before, db => db.requests.put("request", reminded)) == rule
}

test "a tick has a position, and goes with it" {
  expect broken_by("ann", sent_state(), db => db.ticks.put(("check", "elsewhere"), Tick {}))
    == "every row belongs to a check"
  expect broken_by("ann", with_tick(sample_state()), db => db.positions.remove("acme"))
    == "nothing is left of what's deleted"
}

test "only the recruiter asks referees" {
  (rule, other) = ("only the recruiter asks referees", each("ann", "bo", "rob"))
  expect broken_by("rita", asked_state(), db => db.requests.put("new", request_to("Cy"))) == ""
  expect broken_by(other, asked_state(), db => db.requests.put("new", request_to("Cy"))) == rule
  expect broken_by(other, asked_state(), db => db.requests.remove("request")) == rule
}

test "neither the candidate nor the recruiter is a referee" {
  request = request_to(each("Ann", "Rita"))
  expect broken_by("rita", sent_state(), db => db.requests.put("new", request))
    == "neither the candidate nor the recruiter is a referee"
}

test "a request is never moved to another referee or position" {
  moved = each(request_to("Cy"), Request { ..request_to("Bo"), position_id: "birch" })
  expect broken_by("rita", asked_state(), db => db.requests.put("request", moved))
    == "a request is never moved to another referee or position"
}

test "a request is marked truly as it's made, and the mark never changes" {
  rule = "a request is marked truly as it's made, and the mark never changes"
  origin = each(some(rows.Origin.suggested), some(rows.Origin.independent), none)
  for (before, right) in [
    (sent_state(), rows.Origin.independent),
    (with_suggestion(sent_state()), rows.Origin.suggested),
    (with_suggestion(asked_state()), rows.Origin.independent),
    (with_mark(:independent), rows.Origin.independent),
    (with_mark(none), rows.Origin.independent),
  ] {
    marked = Request { ..request_to("Bo"), origin }
    expect broken_by("rita", before, db => db.requests.put("request", marked))
      == if origin == right { "" } else { rule }
  }

  unmarked: rows.Origin? = none
  for (mark, broken) in [
    (some(rows.Origin.suggested), ""),
    (some(rows.Origin.independent), picks_rule),
    (unmarked, rule),
  ] {
    marked = Request { ..request_to("Bo"), origin: mark }
    expect broken_by("rita", with_mark(:suggested), db => db.requests.put("request", marked))
      == broken
  }
}

const picks_rule = "nobody is newly marked independent in a check that marks them as suggested"

// Rita has asked Bo about Birch, with this mark. There's no suggestion of him.
fn with_mark(origin: rows.Origin?) -> State {
  var sample = sent_state()
  sample.positions.insert("birch", position_at("Birch"))
  sample.requests.insert("earlier", Request { ..request_to("Bo"), position_id: "birch", origin })
  sample
}

test "nobody is newly marked independent in a check that marks them as suggested" {
  for (before, name, broken) in [
    (with_mark(:suggested), "Bo", picks_rule),
    (with_mark(:suggested), "Cy", ""),
    (with_mark(:independent), "Bo", ""),
    (with_mark(none), "Bo", ""),
  ] {
    expect broken_by("rita", before, db => db.requests.insert("request", request_to(name)))
      == broken
  }
}

fn remind_for_ann(edit db: State, ago: Duration = 0s) {
  db.requests.put("request", Request {
    ..request_to("Bo"),
    candidate_reminded_at: Moment.epoch() - ago,
  })
}

// Ann has also reminded Bo.
fn with_reminder(take sample: State, ago: Duration) -> State {
  remind_for_ann(edit sample, ago: ago)
  sample
}

test "only the candidate sends their reminder, once in 72 hours" {
  rule = "only the candidate sends their reminder, once in 72 hours"
  for (who, before, broken) in [
    ("ann", asked_state(), ""),
    ("ann", with_reminder(asked_state(), 72h), ""),
    ("ann", with_reminder(asked_state(), 72h - 1ms), rule),
    ("ann", with_reminder(asked_state(), 0s - 100h), rule),
    ("ann", with_tick(asked_state()), "no request or reminder is made against a hold"),
    ("ann", closed_state(), "only the recruiter asks referees"),
    ("rita", asked_state(), rule),
    ("rita", sent_state(), rule),
    ("admin", asked_state(), "only the recruiter asks referees"),
    ("bo", asked_state(), "only the recruiter asks referees"),
  ] {
    expect broken_by(who, before, db => remind_for_ann(edit db)) == broken
  }

  reminded = with_reminder(asked_state(), 1h)
  expect broken_by("rita", reminded, db => db.requests.put("request", request_to("Bo"))) == rule
}

test "a candidate changes nothing else as they remind a referee, and can't backdate it" {
  now = Moment.epoch()
  changed = each(
    Request { ..request_to("Bo"), candidate_reminded_at: now, reminded_at: now },
    Request { ..request_to("Cy"), candidate_reminded_at: now },
    Request { ..request_to("Bo"), candidate_reminded_at: now - 72h },
    request_to("Bo"),
  )
  expect broken_by(
    "ann",
    with_reminder(asked_state(), 100h),
    db => db.requests.put("request", changed),
  ) == "only the recruiter asks referees"
}

test "only the referee writes their reply" {
  (rule, other) = ("only the referee writes their reply", each("ann", "rita", "cy"))
  before = each(asked_state(), answered_state())
  declined = Private("bo", Decline { reason: "" })
  expect broken_by("bo", before, db => db.references.put("request", rated_by("bo", 5))) == ""
  expect broken_by(other, before, db => db.references.put("request", rated_by(other, 5))) == rule
  expect broken_by(other, before, db => db.declines.put("request", declined)) == rule
}

test "nobody can drop a reply" {
  rule = "nobody can drop a reply"
  expect broken_by(each("rita", "bo"), answered_state(), db => db.references.remove("request"))
    == rule
  expect broken_by("rita", answered_state(), db => db.requests.remove("request")) == rule
}

fn declined_state() -> State {
  var sample = asked_state()
  sample.declines.insert("request", Private("bo", Decline { reason: "" }))
  sample
}

test "a decline stays too, unless a reference replaces it" {
  rule = "nobody can drop a reply"
  expect broken_by(each("rita", "bo"), declined_state(), db => db.declines.remove("request"))
    == rule
  expect broken_by("rita", declined_state(), db => db.requests.remove("request")) == rule
  replacing = broken_by("bo", declined_state(), db => {
    db.declines.remove("request")
    db.references.put("request", rated_by("bo", 4))
  })

  expect replacing == ""
}

fn closed_state() -> State {
  var sample = answered_state()
  sample.checks.put("check", Check { ..sample_check(), is_closed: true })
  sample
}

test "nothing in a closed check changes" {
  sent = Check { ..sample_check(), is_closed: true, history: :sent }
  expect broken_by("rita", closed_state(), db => db.checks.put("check", sent))
    == "a closed check is fixed, and only a closed one is deleted"
  expect broken_by("ann", closed_state(), db => db.positions.put("new", position_at("Birch")))
    == "only the candidate writes their history, until they send it"
  expect broken_by("rita", closed_state(), db => db.requests.put("new", request_to("Cy")))
    == "only the recruiter asks referees"
  expect broken_by("bo", closed_state(), db => db.references.put("request", rated_by("bo", 5)))
    == "only the referee writes their reply"
}

fn remove_rows(edit db: State, except: Str = "") {
  db.checks.remove("check")
  if except != "position" { db.positions.remove("acme") }
  if except != "request" { db.requests.remove("request") }
  if except != "reference" { db.references.remove("request") }
}

test "only a closed check is deleted, and with all of its rows" {
  expect broken_by("rita", closed_state(), db => remove_rows(edit db)) == ""
  expect broken_by("rita", answered_state(), db => remove_rows(edit db))
    == "a closed check is fixed, and only a closed one is deleted"
  left = each("position", "request", "reference")
  expect broken_by("rita", closed_state(), db => remove_rows(edit db, except: left))
    == "nothing is left of what's deleted"
}

test "a deleted check leaves no decline behind" {
  var before = declined_state()
  before.checks.put("check", Check { ..sample_check(), is_closed: true })
  expect broken_by("rita", before, db => remove_rows(edit db))
    == "nothing is left of what's deleted"
}

test "a deleted check leaves no sending behind" {
  var before = closed_state()
  before.sendings.insert(("check", 0), sending_of(position_at("Acme")))
  expect broken_by("rita", before, db => remove_rows(edit db))
    == "nothing is left of what's deleted"
}

test "a request is about a position in its own check" {
  var before = sent_state()
  before.checks.insert("other", sample_check())
  crossed = Request { ..request_to("Cy"), check_id: "other" }
  expect broken_by("rita", before, db => db.requests.put("new", crossed))
    == "every row belongs to a check"
}

test "every row belongs to a check" {
  stray = Request { ..request_to("Cy"), position_id: "elsewhere" }
  expect broken_by("rita", sent_state(), db => db.requests.put("new", stray))
    == "every row belongs to a check"
}
