// What happens between people, and when the network or the server fails them.
import calls { Edit, Seen }
import tasks
import test_tabs { css }
import server/scenarios { anonymous, becomes_true, checkpoint, kill, start, wait }
import ../share/words { Name }
import ../test/helpers/emails { mailed_code, news_since, notices_to }
import ../test/helpers/forms { begin_position, type_dates }
import ../test/helpers/samples { contact, designer, giving, job, reference }
import ../test/helpers/scenes { Scene, opened, sent, under_way }
import ../test/helpers/users { invited, joined, signed_in, try_joining }
import ./account
import ./checks
import ./corrections { Changed }
import ./history
import ./holds
import ./main { play }
import ./references
import ./reminders
import ./requests
import ./rows { Reference }
import ./suggestions

with scenarios

test "referees who answer at the same moment are all heard, and their months count once" {
  play(() => {
    scene = sent([designer])
    referees = ["Bo", "Cy", "Di"].map(name => (scene.ask(designer, name), joined(name)))
    given = [
      reference("2019-01", "2020-04", 4), reference("2020-03", "2020-07", 4),
      reference("2020-03", "2020-07", 4),
    ]
    _ = simulate(only: [], () => {
      tasks.map_index(3, i => referees[i].1.post_call(giving(referees[i].0, given[i])))
    })

    expect (scene.report().answered, scene.report().coverage.covered) == (3, 7)
  })
}

test "if a referee answers as the recruiter withdraws or closes, they're told the truth" {
  is_closing = each(false, true)
  play(() => {
    scene = sent([designer])
    (id, bo) = (scene.ask(designer, "Bo"), joined("Bo"))
    stopping = if is_closing {
      Server.checks.set_closed(scene.id, true)
    } else {
      Server.requests.withdraw(id)
    }

    statuses = simulate(only: [], () => tasks.map_index(2, i => {
      if i == 0 {
        return bo.post_call(giving(id, reference("2020-01", "2020-06", 1))).status()
      }

      scene.rita.post_call(stopping).status()
    }))

    expect (statuses[0] == 200) == (scene.report().answered == 1)
    expect (statuses[1] == 200) == (is_closing or statuses[0] != 200)
  })
}

test "someone who joins as their request is withdrawn has an account just if they're told so" {
  play(() => {
    scene = sent([designer])
    (id, since, email) = (scene.ask(designer, "Bo"), checkpoint(), contact("Bo").email)
    anonymous().send(Server.account.join("Bo", email, "a-password", none))
    joining = Server.account.join("Bo", email, "a-password", mailed_code("Bo", since))
    statuses = simulate(only: [], () => tasks.map_index(2, i => {
      if i == 0 { return anonymous().post_call(joining).status() }
      scene.rita.post_call(Server.requests.withdraw(id)).status()
    }))

    has_account =
      anonymous().post_call(Server.account.sign_in("{email}", "a-password")).status() == 200
    expect statuses == [if has_account { 200 } else { 403 }, 200]
  })
}

test "a referee who is asked from two tabs at once is asked once" {
  play(() => {
    scene = sent([designer])
    asking = Server.requests.ask(Seen.of(scene.entry(designer)), contact("Bo"))
    statuses =
      simulate(only: [], () => tasks.map_index(2, _ => scene.rita.post_call(asking).status()))
    expect statuses.sorted() == [200, 400] and scene.report().asked == 1
  })
}

test "if a suggestion is asked as it's removed or put on hold, both people are told the truth" {
  is_ticking = each(false, true)
  play(() => {
    scene = sent([designer])
    entry = scene.entry(designer)
    id = scene.suggest(designer, "Bo")
    stopping = if is_ticking {
      Server.holds.set_ticked(entry.id, true)
    } else {
      Server.suggestions.remove(id)
    }

    statuses = simulate(only: [], () => tasks.map_index(2, i => {
      if i == 1 { return scene.ann.post_call(stopping).status() }
      scene.rita.post_call(Server.requests.ask_suggested(Seen.of(entry), id)).status()
    }))

    found = scene.report()
    is_asked = found.asked == 1
    expect (statuses[0], statuses[1]) == match (is_ticking, is_asked) {
      (true, true) => (200, 200)
      (true, false) => (400, 200)
      (false, true) => (200, 400)
      (false, false) => (404, 200)
    }

    expect found.leads[entry.id].is_on_hold == is_ticking
    expect found.leads[entry.id].suggestions.is_empty() == not (is_ticking or is_asked)
    expect found.positions[0].referees.all(it => it.origin == :suggested)
  })
}

test "suggestions that are made at once have each person once, and cause one email" {
  play(() => {
    (scene, since) = (sent([designer]), checkpoint())
    adding = ["Bo", "BO", "Cy"].map(
      it => Server.suggestions.add(scene.entry(designer).id, contact(it), :boss)
    )
    statuses =
      simulate(only: [], () => tasks.map_index(3, i => scene.ann.post_call(adding[i]).status()))
    expect statuses.sorted() == [200, 200, 400] and news_since(since) == 1
  })
}

test "a candidate who reminds from two tabs, just as the recruiter does, is heard once" {
  play(() => {
    scene = sent([designer])
    id = scene.ask(designer, "Bo")
    wait(20s)
    since = checkpoint()
    statuses = simulate(only: [], () => tasks.map_index(3, i => {
      if i == 2 {
        return scene.rita.post_call(Server.reminders.to_referee(id)).status()
      }

      scene.ann.post_call(Server.reminders.from_candidate(id)).status()
    }))

    expect statuses[..2].sorted() == [200, 400] and statuses[2] == 200
    bo = copy scene.report().positions[0].referees[0]
    expect bo.reminded_at is not none and bo.candidate_reminded_at is not none
    expect notices_to("Bo", since).size == 2
  })
}

test "a history that's sent back twice at once, as it's being edited, is kept once and as it was sent" {
  play(() => {
    scene = sent([designer])
    (before, after) = (designer, job("Acme", "2020-01", "2020-03"))
    correcting = Server.history.update(scene.entry(before).id, Edit.of(before, after))
    statuses = simulate(only: [], () => tasks.map_index(3, i => {
      if i < 2 {
        return scene.rita.post_call(Server.checks.send_back(scene.id, "")).status()
      }

      scene.ann.post_call(correcting).status()
    }))

    expect statuses[..2].sorted() == [200, 400] and scenarios.stored_rows("sendings").size == 1
    listed = scene.report().corrections.flat_map(it => it.changed)
    expected: List<Changed> = if statuses[2] == 200 { [Changed { before, after }] } else { [] }
    expect listed == expected
  })
}

test "a reference is saved and the recruiter told, even if the server crashes or its disk fails" {
  set_time_limit(5m)
  play(() => {
    scene = sent([designer])
    answering = giving(scene.ask(designer, "Bo"), reference("2020-01", "2020-06", 4))
    same_call = joined("Bo").with_header("idempotency-key", "bo-answers")
    wait(20s)
    since = checkpoint()
    _ = simulate(() => same_call.post_call(answering))
    _ = same_call.send(answering)
    expect scene.report().coverage.covered == 6
    expect notices_to("Rita", since).any(text => text.starts_with("Bo has replied about Ann."))
  })
}

test "a report is the same after a restart" {
  play(() => {
    scene = under_way()
    before = scene.report()
    kill()
    start([])
    expect scene.report() == before
  })
}

test "a position is added once, whatever the network does" with test_tabs {
  play(() => {
    scene = opened()
    tab = scene.open_history()
    begin_position(tab, "Acme", "January 2020", "June 2020")
    tab.set_network(each(:lost_request(1), :lost_reply(1), :repeat(5s)))
    tab.click("Save")
    wait(45s)
    expect scene.history().entries.size == 1 and not tab.is_visible("Save")
  })
}

test "a referee whose answer is overtaken by the check's closing is told that it wasn't saved"
    with test_tabs {
  play(() => {
    scene = sent([designer])
    to_bo = scene.ask(designer, "Bo")
    tab = joined("Bo").open_tab("/references/{to_bo}")
    type_dates(tab, "January 2020", "June 2020")
    tab.click("Colleague")
    tab.click("3 Adequate")
    tab.set_network(:late_request(2s))
    tab.click("Send reference")
    scene.close()
    expect becomes_true(10s, () => tab.has_text(css("body"), "so nothing in it can change"))
    expect scene.report().answered == 0
  })
}

const raw_reference = `{"id":"ID","change":{"was":null,"now":{"relationship":"boss","comment":"",`
  + `"rating":RATING,"dates":{"start_month":6,"start_year":2020,"end_month":MONTH,"end_year":2020}}}}`

test "the server refuses dates and ratings that the page wouldn't send" {
  play(() => {
    (id, bo) = (sent([designer]).ask(designer, "Bo"), joined("Bo"))
    for (end_month, rating, answer) in [
      (5, 3, "The last month can't be before the first."),
      (13, 3, "Choose a month."),
      (6, 6, "Choose a rating from 1 to 5."),
      (6, 5, `"rating":5`),
    ] {
      body = raw_reference
        .replace("ID", id)
        .replace("MONTH", "{end_month}")
        .replace("RATING", "{rating}")
      expect bo.post("/_calls/references/give", body).contains(answer)
    }
  })
}

// ## What one caller can cost
// The server holds its answer to each change for a day, even if no row is any different.

fn renaming(name: Name) -> calls.ExportCall<Name> { Server.account.rename(Edit.of(name, name)) }

test "someone who keeps saving their name is stopped for a day, and nobody else is" {
  set_time_limit(5m)
  play(() => {
    (id, mal) = (sent([designer]).ask(designer, "Bo"), invited("Mal").0)
    for _ in 0..2_000 { _ = mal.send(renaming("Mal")) }
    expect mal.post_call(renaming("Mal")).status() == 429
    _ = joined("Bo").send(giving(id, reference("2020-01", "2020-06", 4)))

    wait(25h)
    _ = mal.send(renaming("Mal"))
  })
}

type Part = candidate | referee | recruiter

test "whatever someone's part, all of their changes come to 2,000 a day" {
  set_time_limit(5m)
  part = each(Part.candidate, :referee, :recruiter)
  play(() => {
    scene = sent([designer])
    (Scene { rita, ann, id }, entry) = (scene, scene.entry(designer))
    (request_id, bo, given) =
      (scene.ask(designer, "Bo"), joined("Bo"), reference("2020-01", "2020-06", 4))
    _ = bo.send(giving(request_id, given))
    scene.send_back()
    wait(25h)

    correcting = Server.history.update(entry.id, Edit.of(entry.job, entry.job))
    revising = Server.references.give(request_id, Edit<Reference?>.of(given, given))
    for number in 1..=2_001 {
      reply = match (part, number % 2 == 0) {
        (:candidate, true) => ann.post_call(renaming("Ann"))
        (:candidate, false) => ann.post_call(correcting)
        (:referee, true) => bo.post_call(renaming("Bo"))
        (:referee, false) => bo.post_call(revising)
        (:recruiter, is_closed) => rita.post_call(Server.checks.set_closed(id, is_closed))
      }

      expect reply.status() == if number <= 2_000 { 200 } else { 429 }
    }
  })
}

test "one address can't get around that by making accounts" {
  set_time_limit(5m)
  play(() => {
    admin = signed_in("admin")
    for number in 0..62 {
      _ = admin.send(Server.checks.open(contact("mal{number}"), "Cook"))
    }

    for number in 0..60 { _ = joined("mal{number}") }
    expect try_joining("mal60").contains("There have been too many attempts.")
    wait(1h)
    expect try_joining("mal61").status() == 200
  })
}

test "in a day, a recruiter can ask and remind every referee of three of the largest checks" {
  set_time_limit(5m)
  play(() => {
    first = opened()
    for _ in 0..3 {
      scene = first.another("Cook", List.filled(30, job("Acme", "1950-01", "2027-03")))
      for entry in scene.history().entries {
        for number in 0..10 {
          asking = Server.requests.ask(Seen.of(entry), contact("Referee{number}"))
          scene.remind_as_rita(scene.rita.send(asking))
        }
      }

      expect scene.report().asked == 300
    }
  })
}

test "someone who has run out of changes is told so, and can still secure their account"
    with test_tabs {
  set_time_limit(5m)
  play(() => {
    (bo, _) = invited("Bo")
    for _ in 0..2_000 { _ = bo.send(renaming("Bo")) }
    tab = bo.open_tab("/account")
    tab.type("Your name", "Bo Lund")
    tab.click("Change name")
    wait(40s)
    expect tab.is_visible("There have been too many tries. Please wait a while, and try again.")
    tab.type("Current password", "a-password")
    tab.type("New password", "another-password")
    tab.click("Change password")
    expect tab.is_visible("Your password has been changed.")
    tab.click("Sign out")
    expect tab.is_visible("Create an account")
  })
}
