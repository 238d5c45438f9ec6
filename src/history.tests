import server/scenarios { TestClient }
import ../share/months { dates }
import ../share/words { Employer }
import ./account { joined }
import ./checks { opened }
import ./main { play }

with scenarios

pub fn job(employer: Employer, start: Str, end: Str) -> Job {
  Job { employer, title: "Designer", dates: dates(start, end) }
}

pub fn send_history(candidate: TestClient, check_id: Str) {
  entries = candidate.send(Server.history.get(check_id)).entries
  candidate.send(Server.history.send(check_id, Seen.of(entries)))
}

test "a candidate adds, corrects and removes positions, which are listed latest first" {
  play(() => {
    (_, ann, id) = opened()
    (acme, typo) = (job("Acme", "2018-01", "2019-06"), job("Birch", "2009-07", "2010-01"))
    _ = ann.send(Server.history.add(id, acme))
    birch_id = ann.send(Server.history.add(id, typo))
    birch = job("Birch", "2019-07", "2020-01")
    _ = ann.send(Server.history.update(birch_id, Edit.of(typo, birch)))
    expect ann.send(Server.history.get(id)).entries.map(entry => entry.job) == [birch, acme]

    ann.send(Server.history.remove(Seen.of(Entry { id: birch_id, job: birch })))
    expect ann.send(Server.history.get(id)).entries.map(entry => entry.job) == [acme]
  })
}

test "a position can run to this month, but no further" {
  play(() => {
    (_, ann, id) = opened()
    (current, future) = (job("Acme", "2020-01", "2027-03"), job("Acme", "2020-01", "2027-04"))
    position_id = ann.send(Server.history.add(id, current))
    expect ann.send(Server.history.add(id, future)) fails e and e.message.contains("in the future")
    expect ann.send(Server.history.update(position_id, Edit.of(current, future))) fails e
      and e.message.contains("in the future")
  })
}

test "a history has from 1 to 30 positions" {
  play(() => {
    (_, ann, id) = opened()
    expect send_history(ann, id) fails e and e.message == "Add at least one position first."
    adding = Server.history.add(id, job("Acme", "2020-01", "2020-02"))
    for _ in 0..30 { _ = ann.send(adding) }
    expect ann.send(adding) fails e and e.message == "A history can have up to 30 positions."
  })
}

test "a history that has been sent is fixed" {
  play(() => {
    (_, ann, id) = opened()
    (acme, shorter) = (job("Acme", "2018-01", "2019-06"), job("Acme", "2019-01", "2019-06"))
    entry = Entry { id: ann.send(Server.history.add(id, acme)), job: acme }
    send_history(ann, id)

    refusal = "You've sent your history. To change it, ask the recruiter to send it back."
    expect ann.send(Server.history.add(id, acme)) fails e and e.message == refusal
    expect ann.send(Server.history.update(entry.id, Edit.of(acme, shorter))) fails e
      and e.message == refusal
    expect ann.send(Server.history.remove(Seen.of(entry))) fails e and e.message == refusal
    expect send_history(ann, id) fails e and e.message == refusal
  })
}

test "a screen that's behind can't send a history, or remove a position that has changed" {
  play(() => {
    (_, ann, id) = opened()
    (acme, birch) = (job("Acme", "2018-01", "2019-06"), job("Birch", "2019-07", "2020-01"))
    seen = Entry { id: ann.send(Server.history.add(id, acme)), job: acme }
    _ = ann.send(Server.history.update(seen.id, Edit.of(acme, birch)))
    expect ann.send(Server.history.send(id, Seen.of([seen]))) fails e
      and e.code == "changed_elsewhere"
    expect ann.send(Server.history.remove(Seen.of(seen))) fails e and e.code == "changed_elsewhere"
  })
}

test "nobody but the candidate writes their history, not even the recruiter" {
  play(() => {
    (rita, ann, id) = opened()
    acme = job("Acme", "2018-01", "2019-06")
    entry = Entry { id: ann.send(Server.history.add(id, acme)), job: acme }
    for other in [rita, joined("mal")] {
      expect other.send(Server.history.get(id)) fails e and e.kind is :not_found
      expect other.send(Server.history.add(id, acme)) fails e and e.kind is :not_found
      expect other.send(Server.history.update(entry.id, Edit.of(acme, acme))) fails e
        and e.kind is :not_found
      expect other.send(Server.history.remove(Seen.of(entry))) fails e and e.kind is :not_found
      expect other.send(Server.history.send(id, Seen.of([entry]))) fails e and e.kind is :not_found
    }
  })
}
