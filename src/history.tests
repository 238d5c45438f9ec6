import test_tabs { css }
import server/scenarios { becomes_true }
import ../test/helpers/forms { begin_position, type_dates }
import ../test/helpers/samples { designer, giving, job, reference }
import ../test/helpers/scenes { opened, sent }
import ../test/helpers/users { invited, joined }
import ./main { play }
import ./references

with scenarios

test "a candidate adds, corrects and removes positions, which are listed latest first" {
  play(() => {
    scene = opened()
    (acme, typo) = (job("Acme", "2018-01", "2019-06"), job("Birch", "2009-07", "2010-01"))
    scene.add(acme)
    scene.add(typo)
    birch = job("Birch", "2019-07", "2020-01")
    scene.change(typo, birch)
    expect scene.history().entries.map(entry => entry.job) == [birch, acme]

    scene.remove(birch)
    expect scene.history().entries.map(entry => entry.job) == [acme]
  })
}

test "a position can run to this month, but no further" {
  play(() => {
    scene = opened()
    (current, future) = (job("Acme", "2020-01", "2027-03"), job("Acme", "2020-01", "2027-04"))
    scene.add(current)
    expect scene.add(future) fails e and e.message.contains("in the future")
    expect scene.change(current, future) fails e and e.message.contains("in the future")
  })
}

test "a history has from 1 to 30 positions" {
  play(() => {
    scene = opened()
    expect scene.send() fails e and e.message == "Add at least one position first."
    for _ in 0..30 { scene.add(designer) }
    expect scene.add(designer) fails e and e.message == "A history can have up to 30 positions."
  })
}

test "a history that has been sent is fixed" {
  play(() => {
    (acme, shorter) = (job("Acme", "2018-01", "2019-06"), job("Acme", "2019-01", "2019-06"))
    scene = sent([acme])

    refusal = "You've sent your history. To change it, ask the recruiter to send it back."
    expect scene.add(acme) fails e and e.message == refusal
    expect scene.change(acme, shorter) fails e and e.message == refusal
    expect scene.remove(acme) fails e and e.message == refusal
    expect scene.send() fails e and e.message == refusal
  })
}

test "a screen that's behind can't send a history, or remove a position that has changed" {
  play(() => {
    scene = opened()
    (acme, birch) = (job("Acme", "2018-01", "2019-06"), job("Birch", "2019-07", "2020-01"))
    scene.add(acme)
    seen = scene.entry(acme)
    scene.change(acme, birch)
    expect scene.ann.send(Server.history.send(scene.id, Seen.of([seen]))) fails e
      and e.code == "changed_elsewhere"
    expect scene.ann.send(Server.history.remove(Seen.of(seen))) fails e
      and e.code == "changed_elsewhere"
  })
}

test "nobody but the candidate writes their history, not even the recruiter" {
  play(() => {
    scene = opened()
    acme = job("Acme", "2018-01", "2019-06")
    scene.add(acme)
    entry = scene.entry(acme)
    for other in [scene.rita, invited("mal").0] {
      expect other.send(Server.history.get(scene.id)) fails e and e.kind is :not_found
      expect other.send(Server.history.add(scene.id, acme)) fails e and e.kind is :not_found
      expect other.send(Server.history.update(entry.id, Edit.of(acme, acme))) fails e
        and e.kind is :not_found
      expect other.send(Server.history.remove(Seen.of(entry))) fails e and e.kind is :not_found
      expect other.send(Server.history.send(scene.id, Seen.of([entry]))) fails e
        and e.kind is :not_found
    }
  })
}

// ## Through the page

test "a candidate writes their history on the page, and sends it" with test_tabs {
  play(() => {
    scene = opened()
    tab = scene.open_history()
    expect tab.is_visible("You haven't added any positions.") and not tab.is_visible("Send to Rita")
    for employer in ["Acme", "Oops"] {
      begin_position(tab, employer, "January 2018", "March 2019")
      tab.click("Save")
    }

    begin_position(tab, "Birch", "April 2025", "April 2025")
    tab.click("I still work there")
    tab.click("Save")
    tab.click("Remove Designer at Oops")
    tab.click("Remove it")
    tab.click("Edit Designer at Acme")
    tab.type("Last month", "December")
    tab.click("Save")
    expect tab.texts(css(".entries strong")) == ["Designer at Birch", "Designer at Acme"]
    expect tab.texts(css(".entries small"))
      == ["Apr 2025 – Mar 2027 · 2 years", "Jan 2018 – Dec 2019 · 2 years"]

    tab.click("Send to Rita")
    tab.click("Send it")
    expect tab.is_visible("You've sent your history. There's nothing more for you to do.")
    expect tab.texts(css("main button")) == ["Suggest someone", "Suggest someone"]
  })
}

test "dates that can't be right are explained, and what was typed stays" with test_tabs {
  play(() => {
    scene = opened()
    tab = scene.open_history()
    begin_position(tab, "Acme", "June 2019", "May 2019")
    tab.click("Save")
    expect tab.has_text(css("dialog"), "The last month can't be before the first.")
    tab.type("First year", "19")
    tab.click("Save")
    expect tab.is_visible("Enter a year from 1950 on, such as 2019.")
    type_dates(tab, "June 2019", "May 2091")
    tab.click("Save")
    expect tab.has_text(css("dialog"), "That's in the future.") and tab.value("Employer") == "Acme"
  })
}

test "a candidate sees who has answered, and a decline looks like silence" with test_tabs {
  play(() => {
    scene = sent([designer])
    tab = scene.open_history()
    expect tab.is_visible("No referees have been asked.")

    (declined, answered, _) =
      (scene.ask(designer, "Bo"), scene.ask(designer, "Cy"), scene.ask(designer, "Di"))
    joined("Bo").send(Server.references.decline(declined, "Never again"))
    _ = joined("Cy")
      .send(giving(answered, reference("2020-01", "2020-06", 1, comment: "Always late")))
    expect becomes_true(5s, () => tab.is_visible("1 of 3 answered"))
    expect tab.texts(css(".referees strong")) == ["Bo", "Cy", "Di"]
    expect tab.texts(css(".referees small")) == List.filled(3, Text("Designer at Acme"))
    expect tab.texts(css(".referees .status")) == ["Not answered", "Answered", "Not answered"]
    for secret in ["Never again", "Always late"] { expect not tab.received_text().contains(secret) }
  })
}

test "a candidate reads why their history came back, and can change only its dates" with test_tabs {
  play(() => {
    scene = sent([designer])
    _ = scene.ask(designer, "Bo")
    scene.send_back(note: "Wasn't it 2019?")
    tab = scene.open_history()
    expect tab.is_visible("Wasn't it 2019?") and not tab.is_visible("Remove Designer at Acme")
    tab.click("Edit Designer at Acme")
    expect not tab.is_visible("Employer")
    tab.type("First year", "2019")
    tab.click("Save")
    expect tab.texts(css(".entries small")) == ["Jan 2019 – Dec 2020 · 2 years"]
  })
}

test "while a candidate can edit, they're told what the recruiter sees" with test_tabs {
  play(() => {
    scene = opened()
    as_saved = "The recruiter can see each position as soon as you save it."
    tab = scene.open_history()
    expect tab.texts(css(".who-sees")) == [as_saved]

    scene.add(designer)
    for _ in 0..2 {
      scene.send()
      tab.reload()
      expect tab.count(css(".who-sees")) == 0

      scene.send_back()
      tab.reload()
      expect tab.texts(css(".who-sees")) == ["{as_saved} They will also see what you changed."]
    }

    scene.close()
    tab.reload()
    expect tab.count(css(".who-sees")) == 0
  })
}
