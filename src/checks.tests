import test_tabs { css }
import server/scenarios { TestClient, anonymous }
import ../share/words { contact }
import ./account { joined }
import ./main { play }
import ./people { invited }

with scenarios

// Rita opens a check on Ann. Returns the two of them, and its id.
pub fn opened() -> (TestClient, TestClient, Text) {
  (rita, _) = invited("Rita", :recruiter)
  id = rita.send(Server.checks.open(contact("Ann"), "Head of Design"))
  (rita, joined("Ann"), id)
}

test "a recruiter opens a check, which no other recruiter is shown" with test_tabs {
  play(() => {
    ((rita, _), (rob, _)) = (invited("rita", :recruiter), invited("rob", :recruiter))
    tab = rita.open_tab("/")
    tab.type("Candidate's name", "Ann")
    tab.type("Candidate's email", "ann@example.com")
    tab.type("Applying for", "Head of Design")
    tab.click("Open the check")
    expect tab.texts(css("li")) == ["Ann, for Head of Design"]
    expect rob.send(Server.checks.list()).is_empty()
  })
}

test "only a recruiter can open a check" {
  play(() => {
    opening = Server.checks.open(contact("Ann"), "Cook")
    expect joined("bo").send(opening) fails e and e.message == "Only a recruiter can do that."
    expect anonymous().send(opening) fails e and e.kind is :signed_out
  })
}

test "a recruiter can't check themselves, however they spell their address" {
  play(() => {
    (rita, _) = invited("rita", :recruiter)
    expect rita.send(Server.checks.open(contact("RITA"), "Cook")) fails e
      and e.message == "You can't check your own references."
  })
}
