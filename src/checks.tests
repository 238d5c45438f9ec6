import test_tabs { css }
import server/scenarios { TestClient, anonymous }
import ../test/helpers/samples { contact, giving, job, reference }
import ../test/helpers/users { invited, joined }
import ./history
import ./main { play }
import ./references
import ./requests { ready_for_referees }

with scenarios

// Rita opens a check on Ann. Returns the two of them, and its id.
pub fn opened() -> (TestClient, TestClient, Text) {
  (rita, _) = invited("Rita", :recruiter)
  id = rita.send(Server.checks.open(contact("Ann"), "Head of Design"))
  (rita, joined("Ann"), id)
}

test "only a recruiter can open a check" {
  play(() => {
    opening = Server.checks.open(contact("Ann"), "Cook")
    expect invited("bo").0.send(opening) fails e and e.message == "Only a recruiter can do that."
    expect anonymous().send(opening) fails e and e.kind is :signed_out
  })
}

test "a recruiter can't check themselves, however they spell their address" {
  play(() => {
    (rita, _) = invited("rita", :recruiter)
    expect rita.send(Server.checks.open(contact("RITA"), "Cook")) fails e
      and e.message == "You can't check your own references."
  })
}

const closed = "This check has been closed, so nothing in it can change."

test "a closed check takes no requests or replies until it's reopened" with test_tabs {
  play(() => {
    scene = ready_for_referees()
    (id, bo, given) = (scene.ask("Bo"), joined("Bo"), reference("2020-01", "2020-06", 3))
    scene.rita.send(Server.checks.set_closed(scene.id, true))
    expect scene.ask("Cy") fails e and e.message == closed
    expect scene.rita.send(Server.requests.withdraw(id)) fails e and e.message == closed
    expect scene.rita.send(Server.checks.send_back(scene.id, "")) fails e and e.message == closed
    expect bo.send(giving(id, given)) fails e and e.message == closed
    expect bo.send(Server.references.decline(id, "")) fails e and e.message == closed
    expect bo.open_tab("/references/{id}").count(css("main button")) == 0

    scene.rita.send(Server.checks.set_closed(scene.id, false))
    _ = bo.send(giving(id, given))
  })
}

test "a candidate can't add to a check that was closed before they finished" with test_tabs {
  play(() => {
    (rita, ann, id) = opened()
    rita.send(Server.checks.set_closed(id, true))
    expect ann.send(Server.history.add(id, job("Acme", "2020-01", "2020-12"))) fails e
      and e.message == closed
    tab = ann.open_tab("/history/{id}")
    expect tab.is_visible("Rita has closed this check.") and tab.count(css("main button")) == 0
  })
}

test "only its recruiter deletes a check, once it's closed, and it's then gone for everyone" {
  play(() => {
    scene = ready_for_referees()
    (id, bo) = (scene.ask("Bo"), joined("Bo"))
    _ = bo.send(giving(id, reference("2020-01", "2020-06", 3)))
    to_cy = scene.ask("Cy")
    joined("Cy").send(Server.references.decline(to_cy, ""))
    deleting = Server.checks.delete(scene.id)
    expect scene.rita.send(deleting) fails e and e.message.contains("Close it before")

    scene.rita.send(Server.checks.set_closed(scene.id, true))
    (rob, _) = invited("Rob", :admin)
    expect rob.send(deleting) fails e and e.kind is :not_found
    expect rob.send(Server.checks.set_closed(scene.id, false)) fails e and e.kind is :not_found

    scene.rita.send(deleting)
    expect scene.ann.send(Server.history.get(scene.id)) fails e and e.kind is :not_found
    expect bo.send(Server.references.get(id)) fails e and e.kind is :not_found
  })
}
