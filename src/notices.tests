import server/scenarios { Checkpoint, checkpoint, wait }
import ./account { joined, signed_in }
import ./checks
import ./main { play }
import ./people { id_of }
import ./references { giving, reference }
import ./requests { ready_for_referees }

with scenarios

// The text of each notice that they've been sent, leaving out the mail about their account.
pub fn notices_to(name: Str, since: Checkpoint) -> List<Text> {
  wait(20s)
  account.mail_to(name, since).filter(text => not account.is_about_account(text))
}

test "each person is emailed a link when it's their turn, and no email has a comment" {
  play(() => {
    since = checkpoint()
    scene = ready_for_referees()
    request_id = scene.ask("Bo")
    [to_bo] = notices_to("Bo", since) else panic("expected one")
    expect to_bo.contains("Rita would like a reference for Ann's time at Acme.")
    expect to_bo.contains("https://app.example/references/{request_id}")

    _ = joined("Bo").send(giving(request_id, reference("2020-01", "2020-06", 1, comment: "Late")))
    link = "https://app.example/checks/{scene.id}"
    expect notices_to("Rita", since).map(text => text.trim().lines().join("|"))
      == ["Ann has sent their work history.||{link}", "Bo has replied about Ann.||{link}"]

    scene.rita.send(Server.checks.send_back(scene.id, ""))
    [first, second] = notices_to("Ann", since) else panic("expected two")
    expect first.contains("Please enter your work history.")
    expect first.contains("https://app.example/history/{scene.id}")
    expect second.contains("Please correct your work history.")
  })
}

test "a referee can't fill the recruiter's mailbox, and one who has left hears nothing" {
  play(() => {
    (request_id, bo, admin) = (ready_for_referees().ask("Bo"), joined("Bo"), signed_in("admin"))
    wait(20s)
    since = checkpoint()
    for reason in ["a", "b", "c"] { bo.send(Server.references.decline(request_id, reason)) }
    expect notices_to("Rita", since).size == 1

    admin.send(Server.people.set_disabled(id_of(admin, "Rita"), true))
    _ = bo.send(giving(request_id, reference("2020-01", "2020-06", 1)))
    expect notices_to("Rita", since).size == 1
  })
}
