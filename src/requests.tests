import calls { Edit }
import server/scenarios { TestClient }
import ../test/helpers/samples { contact, job }
import ../test/helpers/users { invited }
import ./checks { opened }
import ./history { send_history }
import ./main { play }

with scenarios

// Rita's check on Ann, and one of her positions.
pub data Scene { rita: TestClient, ann: TestClient, id: Text, entry: Entry }

// Ann has sent a history of one position: Acme, for all of 2020.
pub fn ready_for_referees() -> Scene {
  (rita, ann, id) = opened()
  acme = job("Acme", "2020-01", "2020-12")
  entry = Entry { id: ann.send(Server.history.add(id, acme)), job: acme }
  send_history(ann, id)
  Scene { rita, ann, id, entry }
}

// Returns the request's id.
pub fn Scene.ask(self, name: Str) -> Text {
  @rita.send(Server.requests.ask(Seen.of(@entry), contact(name)))
}

test "a referee can't be the candidate, the recruiter or someone who was already asked" {
  play(() => {
    scene = ready_for_referees()
    _ = scene.ask("Bo")
    expect scene.ask("ANN") fails e and e.message == "A candidate can't be their own referee."
    expect scene.ask("Rita") fails e and e.message == "You can't be a referee in your own check."
    expect scene.ask("BO") fails e and e.message == "You've already asked them about this position."
  })
}

test "a position has up to ten referees, and withdrawing one makes room" {
  play(() => {
    scene = ready_for_referees()
    first = scene.ask("Bo")
    for number in 2..=10 { _ = scene.ask("Referee{number}") }
    expect scene.ask("Cy") fails e and e.message == "A position can have up to 10 referees."
    scene.rita.send(Server.requests.withdraw(first))
    _ = scene.ask("Cy")
  })
}

test "only a check's own recruiter asks, withdraws or sends the history back" {
  play(() => {
    scene = ready_for_referees()
    request_id = scene.ask("Bo")
    for (other, kind) in [
      (scene.ann, calls.CallErrorKind.forbidden),
      (invited("Rob", :admin).0, calls.CallErrorKind.not_found),
    ] {
      expect other.send(Server.requests.ask(Seen.of(scene.entry), contact("Cy"))) fails e
        and e.kind == kind
      expect other.send(Server.requests.withdraw(request_id)) fails e and e.kind == kind
      expect other.send(Server.checks.send_back(scene.id, "")) fails e and e.kind == kind
    }
  })
}

test "a history that's sent back can be corrected, but keeps what referees were asked about" {
  play(() => {
    scene = ready_for_referees()
    Scene { rita, ann, id, entry: acme } = scene
    _ = scene.ask("Bo")
    rita.send(Server.checks.send_back(id, "Wasn't it 2019?"))
    expect ann.send(Server.history.get(id)).status == :sent_back("Wasn't it 2019?")
    expect scene.ask("Cy") fails e and e.message == "Wait for Ann to send their history."
    expect rita.send(Server.checks.send_back(id, "")) fails e
      and e.message == "Ann can already change their history."

    refusal = "A referee has been asked about this position, so only its dates can change."
    elsewhere = Edit.of(acme.job, job("Birch", "2020-01", "2020-12"))
    expect ann.send(Server.history.update(acme.id, elsewhere)) fails e and e.message == refusal
    expect ann.send(Server.history.remove(Seen.of(acme))) fails e and e.message == refusal
    _ = ann.send(
      Server.history.update(acme.id, Edit.of(acme.job, job("Acme", "2019-01", "2019-12")))
    )

    send_history(ann, id)
    expect scene.ask("Cy") fails e and e.code == "changed_elsewhere"
  })
}
