import calls
import server/scenarios
import ../test/helpers/samples { analyst, contact, cook, designer, job }
import ../test/helpers/scenes { sent }
import ../test/helpers/users { invited, joined }
import ./checks
import ./main { play }
import ./references

with scenarios

test "a referee can't be the candidate, the recruiter or someone who was already asked" {
  play(() => {
    scene = sent([designer])
    _ = scene.ask(designer, "Bo")
    expect scene.ask(designer, "ANN") fails e
      and e.message == "A candidate can't be their own referee."
    expect scene.ask(designer, "Rita") fails e
      and e.message == "You can't be a referee in your own check."
    expect scene.ask(designer, "BO") fails e
      and e.message == "You've already asked them about this position."
  })
}

test "a position has up to ten referees, and withdrawing one makes room" {
  play(() => {
    scene = sent([designer])
    first = scene.ask(designer, "Bo")
    for number in 2..=10 { _ = scene.ask(designer, "Referee{number}") }
    expect scene.ask(designer, "Cy") fails e
      and e.message == "A position can have up to 10 referees."
    scene.withdraw(first)
    _ = scene.ask(designer, "Cy")
  })
}

test "a referee who declined keeps his place among the ten, and only the candidate can remind him" {
  play(() => {
    scene = sent([analyst, cook])
    to_cy = scene.ask(cook, "Cy")
    joined("Cy").send(Server.references.decline(to_cy, ""))
    for number in 2..=10 { _ = scene.ask(cook, "Referee{number}") }
    expect scene.ask(cook, "Gus") fails e and e.message == "A position can have up to 10 referees."
    expect scene.withdraw(to_cy) fails e and e.message == "Cy has already replied."
    expect scene.remind_as_rita(to_cy) fails e and e.message == "Cy has already replied."
    expect scene.remind_as_ann(to_cy) succeeds
  })
}

test "only a check's own recruiter asks, withdraws or sends the history back" {
  play(() => {
    scene = sent([designer])
    request_id = scene.ask(designer, "Bo")
    for (other, kind) in [
      (scene.ann, calls.CallErrorKind.forbidden),
      (invited("Rob", :admin).0, calls.CallErrorKind.not_found),
    ] {
      expect other.send(Server.requests.ask(Seen.of(scene.entry(designer)), contact("Cy"))) fails e
        and e.kind == kind
      expect other.send(Server.requests.withdraw(request_id)) fails e and e.kind == kind
      expect other.send(Server.checks.send_back(scene.id, "")) fails e and e.kind == kind
    }
  })
}

test "a history that's sent back can be corrected, but keeps what referees were asked about" {
  play(() => {
    scene = sent([designer])
    seen = scene.entry(designer)
    _ = scene.ask(designer, "Bo")
    scene.send_back(note: "Wasn't it 2019?")
    expect scene.history().status == :sent_back("Wasn't it 2019?")
    expect scene.ask(designer, "Cy") fails e and e.message == "Wait for Ann to send their history."
    expect scene.send_back() fails e and e.message == "Ann can already change their history."

    refusal = "A referee has been asked about this position, so only its dates can change."
    elsewhere = job("Birch", "2020-01", "2020-12")
    expect scene.change(designer, elsewhere) fails e and e.message == refusal
    expect scene.remove(designer) fails e and e.message == refusal
    scene.change(designer, job("Acme", "2019-01", "2019-12"))

    scene.send()
    expect scene.rita.send(Server.requests.ask(Seen.of(seen), contact("Cy"))) fails e
      and e.code == "changed_elsewhere"
  })
}
