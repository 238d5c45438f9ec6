import test_tabs { css }
import server/scenarios { TestClient, becomes_true }
import ../test/helpers/forms { begin_position, type_dates }
import ../test/helpers/samples { giving, job, reference }
import ../test/helpers/users { invited, joined }
import ./checks { opened }
import ./main { play }
import ./references
import ./requests { ready_for_referees }

with scenarios

pub fn send_history(candidate: TestClient, check_id: Str) {
  entries = candidate.send(Server.history.get(check_id)).entries
  candidate.send(Server.history.send(check_id, Seen.of(entries)))
}

test "a candidate adds, corrects and removes positions, which are listed latest first" {
  play(() => {
    (_, ann, id) = opened()
    (acme, typo) = (job("Acme", "2018-01", "2019-06"), job("Birch", "2009-07", "2010-01"))
    _ = ann.send(Server.history.add(id, acme))
    birch_id = ann.send(Server.history.add(id, typo))
    birch = job("Birch", "2019-07", "2020-01")
    _ = ann.send(Server.history.update(birch_id, Edit.of(typo, birch)))
    expect ann.send(Server.history.get(id)).entries.map(entry => entry.job) == [birch, acme]

    ann.send(Server.history.remove(Seen.of(Entry { id: birch_id, job: birch })))
    expect ann.send(Server.history.get(id)).entries.map(entry => entry.job) == [acme]
  })
}

test "a position can run to this month, but no further" {
  play(() => {
    (_, ann, id) = opened()
    (current, future) = (job("Acme", "2020-01", "2027-03"), job("Acme", "2020-01", "2027-04"))
    position_id = ann.send(Server.history.add(id, current))
    expect ann.send(Server.history.add(id, future)) fails e and e.message.contains("in the future")
    expect ann.send(Server.history.update(position_id, Edit.of(current, future))) fails e
      and e.message.contains("in the future")
  })
}

test "a history has from 1 to 30 positions" {
  play(() => {
    (_, ann, id) = opened()
    expect send_history(ann, id) fails e and e.message == "Add at least one position first."
    adding = Server.history.add(id, job("Acme", "2020-01", "2020-02"))
    for _ in 0..30 { _ = ann.send(adding) }
    expect ann.send(adding) fails e and e.message == "A history can have up to 30 positions."
  })
}

test "a history that has been sent is fixed" {
  play(() => {
    (_, ann, id) = opened()
    (acme, shorter) = (job("Acme", "2018-01", "2019-06"), job("Acme", "2019-01", "2019-06"))
    entry = Entry { id: ann.send(Server.history.add(id, acme)), job: acme }
    send_history(ann, id)

    refusal = "You've sent your history. To change it, ask the recruiter to send it back."
    expect ann.send(Server.history.add(id, acme)) fails e and e.message == refusal
    expect ann.send(Server.history.update(entry.id, Edit.of(acme, shorter))) fails e
      and e.message == refusal
    expect ann.send(Server.history.remove(Seen.of(entry))) fails e and e.message == refusal
    expect send_history(ann, id) fails e and e.message == refusal
  })
}

test "a screen that's behind can't send a history, or remove a position that has changed" {
  play(() => {
    (_, ann, id) = opened()
    (acme, birch) = (job("Acme", "2018-01", "2019-06"), job("Birch", "2019-07", "2020-01"))
    seen = Entry { id: ann.send(Server.history.add(id, acme)), job: acme }
    _ = ann.send(Server.history.update(seen.id, Edit.of(acme, birch)))
    expect ann.send(Server.history.send(id, Seen.of([seen]))) fails e
      and e.code == "changed_elsewhere"
    expect ann.send(Server.history.remove(Seen.of(seen))) fails e and e.code == "changed_elsewhere"
  })
}

test "nobody but the candidate writes their history, not even the recruiter" {
  play(() => {
    (rita, ann, id) = opened()
    acme = job("Acme", "2018-01", "2019-06")
    entry = Entry { id: ann.send(Server.history.add(id, acme)), job: acme }
    for other in [rita, invited("mal").0] {
      expect other.send(Server.history.get(id)) fails e and e.kind is :not_found
      expect other.send(Server.history.add(id, acme)) fails e and e.kind is :not_found
      expect other.send(Server.history.update(entry.id, Edit.of(acme, acme))) fails e
        and e.kind is :not_found
      expect other.send(Server.history.remove(Seen.of(entry))) fails e and e.kind is :not_found
      expect other.send(Server.history.send(id, Seen.of([entry]))) fails e and e.kind is :not_found
    }
  })
}

// ## Through the page

test "a candidate writes their history on the page, and sends it" with test_tabs {
  play(() => {
    (_, ann, id) = opened()
    tab = ann.open_tab("/history/{id}")
    expect tab.is_visible("You haven't added any positions.") and not tab.is_visible("Send to Rita")
    for employer in ["Acme", "Oops"] {
      begin_position(tab, employer, "January 2018", "March 2019")
      tab.click("Save")
    }

    begin_position(tab, "Birch", "April 2025", "April 2025")
    tab.click("I still work there")
    tab.click("Save")
    tab.click("Remove Designer at Oops")
    tab.click("Remove it")
    tab.click("Edit Designer at Acme")
    tab.type("Last month", "December")
    tab.click("Save")
    expect tab.texts(css(".entries strong")) == ["Designer at Birch", "Designer at Acme"]
    expect tab.texts(css(".entries small"))
      == ["Apr 2025 – Mar 2027 · 2 years", "Jan 2018 – Dec 2019 · 2 years"]

    tab.click("Send to Rita")
    tab.click("Send it")
    expect tab.is_visible("You've sent your history. There's nothing more for you to do.")
    expect tab.texts(css("main button")) == ["Suggest someone", "Suggest someone"]
  })
}

test "dates that can't be right are explained, and what was typed stays" with test_tabs {
  play(() => {
    (_, ann, id) = opened()
    tab = ann.open_tab("/history/{id}")
    begin_position(tab, "Acme", "June 2019", "May 2019")
    tab.click("Save")
    expect tab.has_text(css("dialog"), "The last month can't be before the first.")
    tab.type("First year", "19")
    tab.click("Save")
    expect tab.is_visible("Enter a year from 1950 on, such as 2019.")
    type_dates(tab, "June 2019", "May 2091")
    tab.click("Save")
    expect tab.has_text(css("dialog"), "That's in the future.") and tab.value("Employer") == "Acme"
  })
}

test "a candidate sees who has answered, and a decline looks like silence" with test_tabs {
  play(() => {
    scene = ready_for_referees()
    tab = scene.ann.open_tab("/history/{scene.id}")
    expect tab.is_visible("No referees have been asked.")

    (declined, answered, _) = (scene.ask("Bo"), scene.ask("Cy"), scene.ask("Di"))
    joined("Bo").send(Server.references.decline(declined, "Never again"))
    _ = joined("Cy")
      .send(giving(answered, reference("2020-01", "2020-06", 1, comment: "Always late")))
    expect becomes_true(5s, () => tab.is_visible("1 of 3 answered"))
    expect tab.texts(css(".referees strong")) == ["Bo", "Cy", "Di"]
    expect tab.texts(css(".referees small")) == List.filled(3, Text("Designer at Acme"))
    expect tab.texts(css(".referees .status")) == ["Not answered", "Answered", "Not answered"]
    for secret in ["Never again", "Always late"] { expect not tab.received_text().contains(secret) }
  })
}

test "a candidate reads why their history came back, and can change only its dates" with test_tabs {
  play(() => {
    scene = ready_for_referees()
    _ = scene.ask("Bo")
    scene.rita.send(Server.checks.send_back(scene.id, "Wasn't it 2019?"))
    tab = scene.ann.open_tab("/history/{scene.id}")
    expect tab.is_visible("Wasn't it 2019?") and not tab.is_visible("Remove Designer at Acme")
    tab.click("Edit Designer at Acme")
    expect not tab.is_visible("Employer")
    tab.type("First year", "2019")
    tab.click("Save")
    expect tab.texts(css(".entries small")) == ["Jan 2019 – Dec 2020 · 2 years"]
  })
}

test "while a candidate can edit, they're told what the recruiter sees" with test_tabs {
  play(() => {
    (rita, ann, id) = opened()
    as_saved = "The recruiter can see each position as soon as you save it."
    tab = ann.open_tab("/history/{id}")
    expect tab.texts(css(".who-sees")) == [as_saved]

    _ = ann.send(Server.history.add(id, job("Acme", "2020-01", "2020-12")))
    for _ in 0..2 {
      send_history(ann, id)
      tab.reload()
      expect tab.count(css(".who-sees")) == 0

      rita.send(Server.checks.send_back(id, ""))
      tab.reload()
      expect tab.texts(css(".who-sees")) == ["{as_saved} They will also see what you changed."]
    }

    rita.send(Server.checks.set_closed(id, true))
    tab.reload()
    expect tab.count(css(".who-sees")) == 0
  })
}
