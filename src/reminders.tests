import test_tabs { css }
import server/scenarios { checkpoint, wait }
import ./account { joined }
import ./checks { opened }
import ./main { play }
import ./notices { notices_to }
import ./references
import ./requests { ready_for_referees }

with scenarios

test "a referee can be reminded once in 24 hours, until they reply" with test_tabs {
  play(() => {
    (scene, since) = (ready_for_referees(), checkpoint())
    id = scene.ask("Bo")
    tab = scene.rita.open_tab("/checks/{scene.id}")
    tab.click("Remind Bo")
    expect tab.has_text(css(".replies"), "reminded") and notices_to("Bo", since).size == 2
    tab.close()

    reminding = Server.reminders.to_referee(id)
    wait(23h)
    expect scene.rita.send(reminding) fails e and e.message.contains("in the last 24 hours")
    wait(1h)
    scene.rita.send(reminding)
    expect notices_to("Bo", since).size == 3

    joined("Bo").send(Server.references.decline(id, ""))
    expect scene.rita.send(reminding) fails e and e.message == "Bo has already replied."
  })
}

test "a candidate can be reminded, but not twice in a row" with test_tabs {
  play(() => {
    since = checkpoint()
    (rita, _, id) = opened()
    rita.open_tab("/checks/{id}").click("Remind Ann")
    expect rita.send(Server.reminders.to_candidate(id)) fails e
      and e.message.contains("in the last 24 hours")
    expect notices_to("Ann", since).size == 2
  })
}

test "nobody is reminded of a history that they've sent, or of a closed check" {
  play(() => {
    scene = ready_for_referees()
    (to_ann, to_bo) =
      (Server.reminders.to_candidate(scene.id), Server.reminders.to_referee(scene.ask("Bo")))
    expect scene.rita.send(to_ann) fails e and e.message == "Ann has already sent their history."
    scene.rita.send(Server.checks.set_closed(scene.id, true))
    for call in [to_ann, to_bo] {
      expect scene.rita.send(call) fails e and e.message.contains("has been closed")
    }
  })
}
