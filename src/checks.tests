import test_tabs { css }
import server/scenarios { anonymous }
import ../test/helpers/samples { contact, designer, giving, reference }
import ../test/helpers/scenes { opened, sent }
import ../test/helpers/users { invited, joined }
import ./main { play }
import ./references

with scenarios

test "only a recruiter can open a check" {
  play(() => {
    opening = Server.checks.open(contact("Ann"), "Cook")
    expect invited("bo").0.send(opening) fails e and e.message == "Only a recruiter can do that."
    expect anonymous().send(opening) fails e and e.kind is :signed_out
  })
}

test "a recruiter can't check themselves, however they spell their address" {
  play(() => {
    (rita, _) = invited("rita", :recruiter)
    expect rita.send(Server.checks.open(contact("RITA"), "Cook")) fails e
      and e.message == "You can't check your own references."
  })
}

const closed = "This check has been closed, so nothing in it can change."

test "a closed check takes no requests or replies until it's reopened" with test_tabs {
  play(() => {
    scene = sent([designer])
    (id, bo, given) = (scene.ask(designer, "Bo"), joined("Bo"), reference("2020-01", "2020-06", 3))
    scene.close()
    expect scene.ask(designer, "Cy") fails e and e.message == closed
    expect scene.withdraw(id) fails e and e.message == closed
    expect scene.send_back() fails e and e.message == closed
    expect bo.send(giving(id, given)) fails e and e.message == closed
    expect bo.send(Server.references.decline(id, "")) fails e and e.message == closed
    expect bo.open_tab("/references/{id}").count(css("main button")) == 0

    scene.reopen()
    _ = bo.send(giving(id, given))
  })
}

test "a candidate can't add to a check that was closed before they finished" with test_tabs {
  play(() => {
    scene = opened()
    scene.close()
    expect scene.add(designer) fails e and e.message == closed
    tab = scene.open_history()
    expect tab.is_visible("Rita has closed this check.") and tab.count(css("main button")) == 0
  })
}

test "only its recruiter deletes a check, once it's closed, and it's then gone for everyone" {
  play(() => {
    scene = sent([designer])
    (id, bo) = (scene.ask(designer, "Bo"), joined("Bo"))
    _ = bo.send(giving(id, reference("2020-01", "2020-06", 3)))
    to_cy = scene.ask(designer, "Cy")
    joined("Cy").send(Server.references.decline(to_cy, ""))
    expect scene.delete() fails e and e.message.contains("Close it before")

    scene.close()
    (rob, _) = invited("Rob", :admin)
    expect rob.send(Server.checks.delete(scene.id)) fails e and e.kind is :not_found
    expect rob.send(Server.checks.set_closed(scene.id, false)) fails e and e.kind is :not_found

    scene.delete()
    expect scene.history() fails e and e.kind is :not_found
    expect bo.send(Server.references.get(id)) fails e and e.kind is :not_found
  })
}
