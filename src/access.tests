import calls { Edit, Seen }
import server/access_test { Customer }
import server/scenarios { Reply, TestClient, anonymous }
import server/two_worlds
import ../test/helpers/samples { contact, designer, giving, job, reference }
import ../test/helpers/scenes { Scene, sent }
import ../test/helpers/users { id_of, invited, joined, signed_in }
import ./account
import ./checks
import ./history { Entry }
import ./holds
import ./main { play }
import ./names
import ./people
import ./references
import ./reminders
import ./requests
import ./rows { Job, Reference }
import ./suggestions

with scenarios

// ## One check against another

// This fails if anyone in one check can see or change anything in another, or use what's only for
// a higher role. It finds each export by itself.
test "each route keeps checks apart" {
  set_time_limit(10m)
  access_test.run(play, set_up_check, [:shared("/_calls/account/join"), :shared("/_calls/reset/*")])
}

// What a member may use follows `except`, so that a route that's added later is refused too.
const only_for_recruiters = """
  /_calls/* except /_calls/account/* /_calls/history/* /_calls/inbox/* /_calls/references/*
  /_calls/reset/* /_calls/session /_calls/sign_out /_calls/suggestions/* /_calls/holds/*
  /_calls/names/have_nobody_else /_calls/reminders/from_candidate
  """

// This is called twice on one server.
fn set_up_check(name: Str) -> Customer {
  ((recruiter, _), admin) = (invited(name, :recruiter), signed_in("admin"))
  (colleague, _) = invited("colleague-{name}", :recruiter)
  for part in ["candidate", "referee", "old"] {
    _ = colleague.send(Server.checks.open(contact("{part}-{name}"), "{name} vacancy"))
  }

  (candidate, referee) = (joined("candidate-{name}"), joined("referee-{name}"))
  (signed_out, (leaver, leaver_id)) = (joined("old-{name}"), invited("left-{name}", :recruiter))
  expect signed_out.post("/_calls/sign_out", "").status() == 204

  // The test reads as the first of `people`, so the recruiter takes the other two parts as well.
  use_each_route(name, recruiter: colleague, candidate: recruiter, referee: referee)
  use_each_route(name, recruiter: colleague, candidate: candidate, referee: recruiter)
  use_each_route(name, recruiter: recruiter, candidate: leaver, referee: referee)

  // Asking for names and a candidate's reminder don't work twice running, so the test can only try
  // them on others if they're sent last.
  for (asker, asked) in [(copy recruiter, copy candidate), (copy colleague, copy recruiter)] {
    scene = begin_check(name, asker, asked)
    scene.send()
    scene.ask_for_names(job_in(name))
    scene.have_nobody_else(job_in(name))
    scene.remind_as_ann(scene.ask(job_in(name), "silent-{name}"))
  }

  Customer {
    people: [recruiter, colleague, copy candidate, copy referee],
    staff: [copy admin],
    staff_only: ["/_calls/people/*"],
    refused: [
      (signed_out, "/_calls/account/me"),
      (candidate, only_for_recruiters),
      (referee, only_for_recruiters),
    ],
    leavers: [(leaver, admin.new_call(Server.people.set_disabled(leaver_id, true)))],
  }
}

fn name_of(client: TestClient) -> Text { client.send(Server.account.me()).name }

fn job_in(name: Str) -> Job { job("{name} employer", "2020-01", "2020-12") }

// Opens a check with these two in the parts of Rita and Ann, and adds a position.
fn begin_check(name: Str, recruiter: TestClient, candidate: TestClient) -> Scene {
  id = recruiter.send(Server.checks.open(contact(name_of(candidate)), "{name} vacancy"))
  scene = Scene { rita: recruiter, ann: candidate, id }
  scene.add(job_in(name))
  scene
}

// The test copies these calls. It's left a check at each stage to try them on.
fn use_each_route(name: Str, recruiter: TestClient, candidate: TestClient, referee: TestClient) {
  (asking, held) = (begin_check(name, recruiter, candidate), job_in(name))
  asking.send()
  request_id = asking.ask(held, name_of(referee))
  referee.send(Server.references.decline(request_id, "{name} reason"))
  _ = referee.send(giving(request_id, reference("2020-01", "2020-06", 2, comment: "{name} said")))
  _ = referee.send(Server.references.get(request_id))
  _ = asking.ask(held, "silent-{name}")
  suggested = ["removed", "asked", "kept"].map(it => asking.suggest(held, "{it}-{name}"))
  asking.unsuggest(suggested[0])
  _ = asking.ask_suggested(held, suggested[1])

  writing = begin_check(name, recruiter, candidate)
  writing.add(held)
  writing.tick(held)
  writing.change(held, held)
  writing.remove(held)

  begin_check(name, recruiter, candidate).close()
}

// ## Secrets within a check
// Each of these plays a scene twice, changing only a secret, and fails if any route then sends an
// outsider something different.

test "nobody else can tell what a referee said, not even a candidate who is an admin" {
  set_time_limit(10m)
  two_worlds.run(play, worlds => {
    (scene, admin) = (sent([designer]), signed_in("admin"))
    admin.send(Server.people.set_role(id_of(admin, "Ann"), :admin))
    (ann, to_bo, to_cy) = (signed_in("Ann"), scene.ask(designer, "Bo"), scene.ask(designer, "Cy"))
    (bo, cy) = (joined("Bo"), joined("Cy"))
    _ = worlds.secretly_either(
      owner: scene.rita,
      outsiders: [copy ann, copy cy, anonymous()],
      () => bo.post_call(
        giving(to_bo, reference("2020-01", "2020-12", 5, relationship: :boss, comment: "Superb"))
      ),
      () => bo.post_call(giving(to_bo, reference("2019-01", "2020-02", 1, comment: "Always late"))),
    )

    try_writes(scene, [ann, cy], [to_bo, to_cy])
  })
}

test "nobody else can tell that a referee has declined" {
  set_time_limit(10m)
  two_worlds.run(play, worlds => {
    scene = sent([designer])
    (to_bo, to_cy, bo, cy) =
      (scene.ask(designer, "Bo"), scene.ask(designer, "Cy"), joined("Bo"), joined("Cy"))
    _ = worlds.secretly(
      owner: scene.rita,
      outsiders: [scene.ann, copy cy],
      () => bo.post_call(Server.references.decline(to_bo, "Never again")),
    )

    try_writes(scene, [scene.ann, cy], [to_bo, to_cy])
  })
}

test "no referee can tell what dates the candidate gave, not even one who is an admin" {
  set_time_limit(10m)
  two_worlds.run(play, worlds => {
    (scene, (cy, _)) = (sent([designer]), invited("Cy", :admin))
    (to_bo, to_cy, bo) = (scene.ask(designer, "Bo"), scene.ask(designer, "Cy"), joined("Bo"))
    scene.send_back()

    // The first world keeps the dates that `try_writes` sends, so there its guesses are right.
    _ = worlds.secretly_either(
      owner: scene.rita,
      outsiders: [copy bo, copy cy],
      () => correct_dates(scene, "2020-01", "2020-12"),
      () => correct_dates(scene, "2011-04", "2015-09"),
    )

    scene.send()
    guess_dates(bo, to_bo)
    _ = cy.post_call(Server.references.get(to_cy))
    _ = cy.post_call(Server.references.decline(to_cy, ""))
    _ = cy.post_call(Server.references.get(to_cy))
    try_writes(scene, [bo, cy], [to_bo, to_cy])
  })
}

test "only the recruiter can tell what dates were sent before the present ones" {
  set_time_limit(10m)
  two_worlds.run(play, worlds => {
    scene = sent([designer])
    (to_bo, (bo, _)) = (scene.ask(designer, "Bo"), invited("Bo", :admin))
    _ = worlds.secretly_either(
      owner: scene.rita,
      outsiders: [scene.ann, copy bo],
      () => send_and_take_back(scene, "2019-02", "2021-11"),
      () => send_and_take_back(scene, "2011-04", "2015-09"),
    )

    guess_dates(bo, to_bo)
    try_writes(scene, [scene.ann, bo], [to_bo])
  })
}

// Ann sends these dates, and then sends her first ones again.
fn send_and_take_back(scene: Scene, start: Str, end: Str) -> Reply {
  scene.send_back()
  scene.change(designer, job("Acme", start, end))
  scene.send()
  scene.send_back()
  scene.change(job("Acme", start, end), designer)
  scene.ann.post_call(Server.history.send(scene.id, Seen.of([scene.entry(designer)])))
}

fn correct_dates(scene: Scene, start: Str, end: Str) -> Reply {
  change = Edit.of(designer, job("Acme", start, end))
  scene.ann.post_call(Server.history.update(scene.entry(designer).id, change))
}

// A referee tries dates that fit one world, the other, both and neither, and draws each refusal.
fn guess_dates(referee: TestClient, request_id: Str) {
  var saved: Reference? = none
  for (start, end) in [
    ("2020-01", "2020-12"), ("2011-04", "2015-09"), ("2005-01", "2026-01"), ("2017-01", "2017-06"),
    ("1990-01", "1990-12"), ("2020-01", "2090-01"),
  ] {
    guess = reference(start, end, 3)
    revising = Server.references.give(request_id, Edit<Reference?>.of(saved, guess))
    if referee.post_call(revising).status() == 200 { saved = guess }
    _ = referee.post_call(Server.references.get(request_id))
  }

  _ = referee.post_call(Server.references.give(request_id, Edit<Reference?>.of(saved, none)))
  _ = referee.post_call(Server.references.decline(request_id, ""))
}

test "nobody else can tell that there's a suggestion, a hold or asking for names" {
  set_time_limit(10m)
  two_worlds.run(play, worlds => {
    (scene, (cy, _)) = (sent([designer]), invited("Cy", :admin))
    (to_bo, bo, position_id) = (scene.ask(designer, "Bo"), joined("Bo"), scene.entry(designer).id)
    suggestion_id = scene.suggest(designer, "Di")
    _ = worlds.secretly(owner: scene.rita, outsiders: [copy bo, copy cy], () => {
      _ = scene.suggest(designer, "Cy")
      scene.ask_for_names(designer)
      scene.ann.post_call(Server.holds.set_ticked(position_id, true))
    })

    send_writes([bo, cy], scene.id, position_id, [to_bo], suggestion_id)
  })
}

test "a stranger can't tell whether a check exists, not even an admin who has its ids" {
  set_time_limit(10m)
  two_worlds.run(play, worlds => {
    (scene, mal, admin) = (sent([designer]), invited("Mal").0, signed_in("admin"))
    (request_id, suggestion_id) = (scene.ask(designer, "Bo"), scene.suggest(designer, "Cy"))
    position_id = scene.entry(designer).id
    scene.close()
    _ = worlds.secretly(
      owner: scene.rita,
      outsiders: [copy mal, copy admin],
      () => scene.rita.post_call(Server.checks.delete(scene.id)),
    )

    send_writes([mal, admin], scene.id, position_id, [request_id], suggestion_id)
  })
}

test "only an admin can tell what a member's email address is" {
  set_time_limit(10m)
  two_worlds.run(play, worlds => {
    (admin, (bo, _), scene) = (signed_in("admin"), invited("bo"), sent([designer]))
    _ = worlds.secretly_either(
      owner: admin,
      outsiders: [copy bo, anonymous()],
      () => admin.post_call(Server.people.invite("Di", contact("di").email, :member)),
      () => admin.post_call(Server.people.invite("Di", contact("dee").email, :member)),
    )

    try_writes(scene, [bo], [scene.ask(designer, "Bo")])
  })
}

// The recruiter asks for names and sends the history back, so that the candidate's writes can get
// through.
fn try_writes(scene: Scene, outsiders: [TestClient], request_ids: [Text]) {
  entry = scene.history().entries[0]
  suggestion_id = scene.suggest(entry.job, "Yan")
  scene.ask_for_names(entry.job)
  scene.send_back()
  send_writes(outsiders, scene.id, entry.id, request_ids, suggestion_id)
}

// Has each outsider send the writes whose arguments two_worlds can't make up. They send the same
// dates in both worlds, whatever the position has by then.
fn send_writes(
  outsiders: [TestClient],
  id: Str,
  position_id: Str,
  request_ids: [Text],
  suggestion_id: Str,
) {
  entry = Entry { id: position_id, job: designer }
  for outsider in outsiders {
    _ = outsider.post_call(Server.checks.send_back(id, ""))
    _ = outsider.post_call(Server.requests.ask(Seen.of(entry), contact("Bo")))
    _ = outsider.post_call(Server.requests.ask_suggested(Seen.of(entry), suggestion_id))
    _ = outsider.post_call(Server.suggestions.remove(suggestion_id))
    _ = outsider.post_call(Server.names.ask(entry.id))
    _ = outsider.post_call(Server.names.have_nobody_else(entry.id))
    for name in ["Bo", "Zed"] {
      _ = outsider.post_call(Server.suggestions.add(entry.id, contact(name), :boss))
    }

    for is_ticked in [true, false] {
      _ = outsider.post_call(Server.holds.set_ticked(entry.id, is_ticked))
    }

    _ = outsider.post_call(Server.history.remove(Seen.of(entry)))
    _ = outsider.post_call(Server.history.update(entry.id, Edit.of(entry.job, entry.job)))
    _ = outsider.post_call(Server.history.send(id, Seen.of([entry])))
    _ = outsider.post_call(Server.history.add(id, entry.job))
    for request_id in request_ids {
      _ = outsider.post_call(Server.people.withdraw(request_id))
      _ = outsider.post_call(Server.reminders.to_referee(request_id))

      // The second is too soon.
      for _ in 0..2 {
        _ = outsider.post_call(Server.reminders.from_candidate(request_id))
      }

      _ = outsider.post_call(Server.requests.withdraw(request_id))
      _ = outsider.post_call(giving(request_id, reference("2020-01", "2020-12", 5)))
    }
  }
}
