import test_tabs { BrowserTab, css }
import time
import server/scenarios { becomes_true, checkpoint, wait }
import ../test/helpers/emails { mailed_by, notices_to }
import ../test/helpers/old_data { before_reminders, old_check, restart_on }
import ../test/helpers/samples { analyst, contact, cook, designer, giving, reference }
import ../test/helpers/scenes { Scene, drafted, opened, sent, tables_with }
import ../test/helpers/users { id_of, joined, signed_in }
import ./checks
import ./main { play }
import ./people
import ./references

with scenarios

test "a referee can be reminded once in 24 hours, until they reply" with test_tabs {
  play(() => {
    (scene, since) = (sent([designer]), checkpoint())
    id = scene.ask(designer, "Bo")
    tab = scene.open_report()
    tab.click("Remind Bo")
    expect tab.has_text(css(".replies"), "reminded") and notices_to("Bo", since).size == 2
    tab.close()

    wait(23h)
    expect scene.remind_as_rita(id) fails e and e.message.contains("in the last 24 hours")
    wait(1h)
    scene.remind_as_rita(id)
    expect notices_to("Bo", since).size == 3

    joined("Bo").send(Server.references.decline(id, ""))
    expect scene.remind_as_rita(id) fails e and e.message == "Bo has already replied."
  })
}

test "a candidate can be reminded, but not twice in a row" with test_tabs {
  play(() => {
    since = checkpoint()
    scene = opened()
    scene.open_report().click("Remind Ann")
    expect scene.rita.send(Server.reminders.to_candidate(scene.id)) fails e
      and e.message.contains("in the last 24 hours")
    expect notices_to("Ann", since).size == 2
  })
}

test "nobody is reminded of a history that they've sent, or of a closed check" {
  play(() => {
    scene = sent([designer])
    (to_ann, to_bo) = (
      Server.reminders.to_candidate(scene.id),
      Server.reminders.to_referee(scene.ask(designer, "Bo")),
    )
    expect scene.rita.send(to_ann) fails e and e.message == "Ann has already sent their history."
    scene.close()
    for call in [to_ann, to_bo] {
      expect scene.rita.send(call) fails e and e.message.contains("has been closed")
    }
  })
}

// ## By the candidate

// Ann has sent Analyst and Cook, and suggested Eli for Cook. Rita has asked Bo, Cy and Eli about
// Analyst, and Gus about Cook. Only Bo has replied.
fn awaiting_replies() -> Scene {
  scene = drafted([analyst, cook])
  _ = scene.suggest(cook, "Eli")
  scene.send()
  for name in ["Bo", "Cy", "Eli"] { _ = scene.ask(analyst, name) }
  _ = scene.ask(cook, "Gus")
  given = reference("2018-01", "2019-12", 5, relationship: :boss)
  _ = joined("Bo").send(giving(scene.request_to("Bo"), given))
  scene
}

// Ann sends her reminder. Returns her refusal, or else the address of everyone who is emailed.
fn try_reminding(scene: Scene, request_id: Str) -> Text {
  var refusal = ""
  mail = mailed_by(() => {
    scene.remind_as_ann(request_id) catch e { refusal = copy e.message }
  })

  refusal + mail.lines().filter(it => it.contains("@")).map(it => it.cut(':').0).join(" ")
}

test "a candidate reminds each referee once in three days, but not one who has answered" {
  play(() => {
    scene = awaiting_replies()
    (to_bo, to_cy, to_gus) =
      (scene.request_to("Bo"), scene.request_to("Cy"), scene.request_to("Gus"))
    expect try_reminding(scene, to_cy) == "cy@example.com"
    expect try_reminding(scene, to_cy) == "You've reminded Cy in the last three days."
    expect try_reminding(scene, to_gus) == "gus@example.com"
    expect try_reminding(scene, to_bo) == "Bo has already replied."
  })
}

test "reminding a referee who declined goes as for a silent one, but they aren't emailed" {
  play(() => {
    scene = awaiting_replies()
    (to_cy, to_gus) = (scene.request_to("Cy"), scene.request_to("Gus"))
    joined("Cy").send(Server.references.decline(to_cy, "Never again"))
    joined("Gus").send(Server.references.decline(to_gus, ""))
    expect try_reminding(scene, to_cy) == ""
    expect try_reminding(scene, to_cy) == "You've reminded Cy in the last three days."
    scene.tick(cook)
    expect try_reminding(scene, to_gus) == "You've put Cedar on hold."
  })
}

test "a hold stops a candidate's reminder wherever it stops the recruiter's" {
  play(() => {
    scene = awaiting_replies()
    (to_cy, to_eli, to_gus) =
      (scene.request_to("Cy"), scene.request_to("Eli"), scene.request_to("Gus"))
    scene.tick(cook)
    for id in [to_gus, to_eli] {
      expect try_reminding(scene, id) == "You've put Cedar on hold."
    }

    expect try_reminding(scene, to_cy) == "cy@example.com"
    expect try_reminding(scene, scene.ask(analyst, "Gus")) == "gus@example.com"

    scene.untick(cook)
    expect try_reminding(scene, to_eli) == "eli@example.com"
    expect try_reminding(scene, to_gus) == "gus@example.com"
  })
}

test "anyone else who sends a candidate's reminder is told that there's no such request" {
  play(() => {
    scene = awaiting_replies()
    to_cy = scene.request_to("Cy")
    _ = scene.rita.send(Server.checks.open(contact("Dan"), "Cook"))
    others = [copy scene.rita, signed_in("admin"), joined("Cy"), joined("Dan")]
    mail = mailed_by(() => {
      for other in others {
        [real, made_up] = [copy to_cy, "none"].map(id => {
          reply = other.post_call(Server.reminders.from_candidate(id))
          (reply.status(), copy reply.body)
        }) else never

        expect real == made_up and real.0 == 404
      }
    })

    expect mail == "" and try_reminding(scene, to_cy) == "cy@example.com"
  })
}

test "a candidate's reminder isn't emailed in the name of a recruiter who has left" {
  play(() => {
    scene = awaiting_replies()
    to_cy = scene.request_to("Cy")
    admin = signed_in("admin")
    admin.send(Server.people.set_disabled(id_of(admin, "Rita"), true))
    expect try_reminding(scene, to_cy) == ""
  })
}

test "in older data, the recruiter's reminder is still hers, and the candidate has sent none" {
  play(() => {
    restart_on(before_reminders)
    scene = old_check()
    hers = scene.history().referees
    theirs = scene.report().positions.flat_map(it => it.referees)
    expect hers.map(it => it.reminded_at) == [none, none, none, none]
    expect theirs.all(it => it.candidate_reminded_at is none)

    [cy] = theirs.filter(it => it.reminded_at is not none) else panic("expected one")
    expect mailed_by(() => scene.remind_as_ann(cy.id)).starts_with("cy@")
    expect scene.remind_as_rita(cy.id) fails e
      and e.message.starts_with("Cy has been reminded in the last 24 hours.")
  })
}

// ## On the two screens

// Each referee's name, followed by any note of Ann's reminder, and on her screen any button.
fn listed(tab: BrowserTab) -> Text {
  wait(5s)
  tab.texts(css(".referees :is(strong, .reminded, button), .replies :is(strong, .reminded)"))
    .join("|")
}

const remind_cy = "Remind Cy about Analyst at Acme"

test "a candidate reminds a referee on the page, and both screens say so until he answers"
    with test_tabs {
  play(() => {
    since = checkpoint()
    scene = awaiting_replies()
    to_cy = scene.request_to("Cy")
    (hers, theirs) = (scene.open_history(), scene.open_report())
    expect listed(hers) == "Gus|Remind|Bo|Cy|Remind|Eli|Remind"

    mail = mailed_by(() => hers.click(remind_cy))
    expect mail.starts_with("cy@example.com: Would you give a reference for Ann?")
    [first, second] = notices_to("Cy", since) else panic("expected two")
    expect first == second and mail.lines().count(it => it.contains("@")) == 1
    expect listed(hers)
      == "Gus|Remind|Bo|Cy|You reminded them on Mar 1, 2027, 9:00 AM|Remind|Eli|Remind"
    expect listed(theirs) == "Gus|Bo|Cy|Reminded by Ann on Mar 1, 2027, 9:00 AM|Eli"
    expect theirs.has_text(css(".stats"), "24 of 60 months")
    expect not hers.received_text().contains("cy@example.com")

    cy = joined("Cy")
    hers.set_network(:late_request(2s))
    hers.click(remind_cy)
    _ = cy.send(giving(to_cy, reference("2020-01", "2020-12", 4)))
    expect becomes_true(10s, () => hers.is_visible("Cy has already replied."))
    hers.set_network(:ok)
    expect listed(hers) == "Gus|Remind|Bo|Cy|Eli|Remind" and listed(theirs) == "Gus|Bo|Cy|Eli"
    expect theirs.has_text(css(".stats"), "36 of 60 months")
  })
}

// Waits until a time on one of the first days of March 2027, which begins on a Monday.
fn wait_until(day: Int, time_of_day: Str) {
  wait(
    (time.parse("2027-03-{day.zero_pad(2)}T{time_of_day}Z") else panic("not a time")) - Clock.now()
  )
}

test "the candidate's three days and the recruiter's one are counted apart" with test_tabs {
  play(() => {
    scene = awaiting_replies()
    (to_cy, to_gus) = (scene.request_to("Cy"), scene.request_to("Gus"))
    wait_until(8, "09:00:00")
    expect try_reminding(scene, to_cy) == "cy@example.com"
    wait_until(8, "09:05:00")
    since = checkpoint()
    for id in [to_cy, to_gus] { scene.remind_as_rita(id) }
    expect notices_to("Cy", since).size == 1
    expect scene.history().referees[2].reminded_at is some(at)
      and "{at}".starts_with("2027-03-08T09:00")
    wait_until(8, "09:06:00")
    expect try_reminding(scene, to_gus) == "gus@example.com"

    wait_until(11, "08:59:00")
    expect try_reminding(scene, to_cy) == "You've reminded Cy in the last three days."
    wait_until(11, "09:00:01")
    expect try_reminding(scene, to_cy) == "cy@example.com"
    (hers, theirs) = (scene.open_history(), scene.open_report())
    times = ["Mar 8, 2027, 9:06 AM", "Mar 11, 2027, 9:00 AM"]
    expect hers.texts(css(".reminded")) == times.map(it => "You reminded them on {it}")
    expect theirs.texts(css(".reminded")) == times.map(it => "Reminded by Ann on {it}")
  })
}

test "a decline takes the reminder off the report, and changes nothing in the candidate's list"
    with test_tabs {
  play(() => {
    scene = awaiting_replies()
    to_cy = scene.request_to("Cy")
    _ = try_reminding(scene, to_cy)
    (hers, theirs) = (scene.open_history(), scene.open_report())
    before = listed(hers)
    joined("Cy").send(Server.references.decline(to_cy, ""))
    expect listed(hers) == before and listed(theirs) == "Gus|Bo|Cy|Eli"
  })
}

test "a request that's made again starts afresh, and reminding lasts until the check is closed"
    with test_tabs {
  play(() => {
    scene = awaiting_replies()
    (to_cy, to_eli, to_gus) =
      (scene.request_to("Cy"), scene.request_to("Eli"), scene.request_to("Gus"))
    (hers, theirs) = (scene.open_history(), scene.open_report())
    _ = try_reminding(scene, to_cy)
    scene.withdraw(to_cy)
    again = scene.ask(analyst, "Cy")
    expect listed(hers) == "Gus|Remind|Bo|Eli|Remind|Cy|Remind"
    expect listed(theirs) == "Gus|Bo|Eli|Cy"
    expect try_reminding(scene, again) == "cy@example.com"

    scene.send_back()
    expect listed(hers).contains("Eli|Remind")
    expect try_reminding(scene, to_eli) == "eli@example.com"
    scene.close()
    expect listed(hers).starts_with("Gus|Bo|Eli|You reminded them")
    expect hers.count(css(".referees button")) == 0
    expect try_reminding(scene, to_gus)
      == "This check has been closed, so nothing in it can change."

    for tab in [hers, theirs] { tab.close() }
    scene.delete()
    expect tables_with([scene.id, to_cy, again, to_eli]).is_empty()
  })
}
