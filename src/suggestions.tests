import calls { Seen }
import test_tabs { css }
import server/scenarios { becomes_true, checkpoint }
import ../test/helpers/emails { notices_to }
import ../test/helpers/old_data { before_suggestions, old_check, restart_on }
import ../test/helpers/samples { analyst, chef, contact, cook, giving, job, reference }
import ../test/helpers/scenes { Figures, Scene, drafted, referenced, sent }
import ../test/helpers/users { invited, joined, signed_in, try_joining }
import ./history { Entry }
import ./inbox
import ./leads { Suggested }
import ./main { play }
import ./references
import ./requests
import ./rows { Job }

with scenarios

fn names_for(scene: Scene, job: Job) -> List<Text> {
  scene.leads(job).suggestions.map(it => Text(it.person.name))
}

test "a candidate suggests someone, but not themselves, the recruiter or the same person twice" {
  play(() => {
    scene = drafted([analyst, cook, chef])
    id = scene.suggest(analyst, "Bo", relationship: :boss)
    for (name, refusal) in [
      ("ANN", "You can't be your own referee."),
      ("RITA", "Your recruiter can't be your referee."),
      ("BO", "You've already suggested them for this position."),
    ] {
      expect scene.suggest(analyst, name) fails e and e.message == refusal
    }

    _ = scene.suggest(cook, "Bo")
    expect scene.leads(analyst).suggestions
      == [Suggested { id, person: contact("Bo"), relationship: :boss, is_asked: false }]
    expect names_for(scene, cook) == ["Bo"] and names_for(scene, chef).is_empty()
  })
}

test "being suggested gives a person no email, no account and no sight of the check" {
  is_sent = each(false, true)
  play(() => {
    scene = if is_sent { sent([analyst, cook, chef]) } else { drafted([analyst, cook, chef]) }
    ((cy, _), since) = (invited("Cy"), checkpoint())
    (_, id) = (scene.suggest(analyst, "Bo"), scene.suggest(analyst, "Cy"))
    expect notices_to("Bo", since).is_empty() and notices_to("Cy", since).is_empty()
    expect try_joining("Bo").contains("Nobody has asked this address")
    expect cy.send(Server.inbox.list()).is_empty()
    expect cy.send(Server.history.get(scene.id)) fails e and e.kind is :not_found
    expect cy.send(Server.references.get(id)) fails e and e.kind is :not_found
  })
}

test "a position has up to ten suggestions, and removing one makes room" {
  play(() => {
    scene = sent([analyst, cook, chef])
    first = scene.suggest(chef, "Bo")
    for number in 2..=10 { _ = scene.suggest(chef, "Person{number}") }
    expect scene.suggest(chef, "Cy") fails e
      and e.message == "You can suggest up to 10 people for a position."
    _ = scene.suggest(cook, "Cy")
    scene.unsuggest(first)
    _ = scene.suggest(chef, "Cy")
    names = names_for(scene, chef)
    expect (names.size, names[0], names[9]) == (10, "Person2", "Cy")
  })
}

test "someone with a request about a position can't be suggested for it, or removed from it" {
  play(() => {
    scene = sent([analyst, cook, chef])
    (for_acme, for_cook) = (scene.suggest(analyst, "Bo"), scene.suggest(cook, "Bo"))
    (to_bo, _) = (scene.ask(analyst, "BO"), scene.ask(analyst, "Cy"))
    expect scene.suggest(analyst, "CY") fails e
      and e.message == "They've already been asked about this position."
    expect scene.unsuggest(for_acme) fails e
      and e.message == "Bo has been asked, so the suggestion stays."
    expect [analyst, cook].map(it => scene.leads(it).suggestions[0].is_asked) == [true, false]

    scene.unsuggest(for_cook)
    _ = scene.suggest(cook, "Cy")
    scene.withdraw(to_bo)
    scene.unsuggest(for_acme)
    expect names_for(scene, analyst).is_empty() and names_for(scene, cook) == ["Cy"]
  })
}

test "only the candidate suggests or removes anyone, and only while the check is open" {
  play(() => {
    scene = sent([analyst, cook, chef])
    adding = Server.suggestions.add(scene.entry(analyst).id, contact("Di"), :boss)
    removing = Server.suggestions.remove(scene.suggest(analyst, "Bo"))
    _ = scene.ask(cook, "Bo")
    for other in [scene.rita, signed_in("admin"), joined("Bo")] {
      expect other.send(adding) fails e and e.kind is :not_found
      expect other.send(removing) fails e and e.kind is :not_found
    }

    scene.close()
    expect scene.ann.send(adding) fails e and e.message.contains("has been closed")
    expect scene.ann.send(removing) fails e and e.message.contains("has been closed")
  })
}

test "suggestions are no correction, stay through an edit, and go with their position or check" {
  play(() => {
    scene = sent([analyst, cook, chef])
    _ = scene.suggest(analyst, "Bo")
    scene.send_back()
    _ = scene.suggest(cook, "Cy")
    expect scene.report().corrections.is_empty()

    birch = job("Birch", "2010-01", "2010-12")
    scene.change(analyst, birch)
    scene.remove(cook)
    expect names_for(scene, birch) == ["Bo"] and scenarios.stored_rows("suggestions").size == 1
    scene.close()
    scene.delete()
    expect scenarios.stored_rows("suggestions").is_empty()
  })
}

test "asking someone without typing follows all the rules for asking" {
  play(() => {
    (scene, since) = (drafted([analyst, cook, chef]), checkpoint())
    [bo, cy, di] = ["Bo", "Cy", "Di"].map(name => scene.suggest(analyst, name)) else never
    expect scene.ask_suggested(analyst, bo) fails e
      and e.message == "Wait for Ann to send their history."
    scene.send()
    entry = scene.entry(analyst)
    for other in [scene.ann, signed_in("admin")] {
      expect other.send(Server.requests.ask_suggested(Seen.of(entry), bo)) fails e
        and e.kind is :forbidden | :not_found
    }

    behind = Seen.of(Entry { ..entry, job: cook })
    expect scene.rita.send(Server.requests.ask_suggested(behind, bo)) fails e
      and e.code == "changed_elsewhere"
    to_bo = scene.ask_suggested(analyst, bo)
    expect notices_to("Bo", since).size == 1
    expect scene.ask_suggested(analyst, bo) fails e
      and e.message == "You've already asked them about this position."
    scene.withdraw(to_bo)
    _ = scene.ask_suggested(analyst, bo)

    scene.unsuggest(cy)
    expect scene.ask_suggested(analyst, cy) fails e
      and e.message == "That suggestion has been removed."
    for number in 2..=10 { _ = scene.ask(analyst, "Referee{number}") }
    expect scene.ask_suggested(analyst, di) fails e
      and e.message == "A position can have up to 10 referees."
    scene.close()
    expect scene.ask_suggested(analyst, di) fails e and e.message.contains("has been closed")
  })
}

// ## Marks

fn marks(scene: Scene) -> List<Text> {
  referees = scene.report().positions.flat_map(it => it.referees)
  referees.map(it => "{it.contact.name} {it.origin?.name else "unmarked"}")
}

test "a request is marked by what was suggested anywhere in the check when it was made" {
  play(() => {
    scene = referenced()
    expect scene.figures() == Figures { covered: 30, worked: 72, by_boss: 24, independently: 12 }
    (cy, di) = (scene.suggest(cook, "Cy"), scene.suggest(cook, "Di"))
    expect marks(scene) == ["Bo suggested", "Cy independent"]
    expect scene.report().corrections.is_empty()

    to_di = scene.ask(analyst, "DI")
    _ = joined("Di").send(giving(to_di, reference("2020-07", "2020-12", 4)))
    expect scene.figures() == Figures { covered: 36, worked: 72, by_boss: 24, independently: 12 }
    scene.unsuggest(di)
    expect marks(scene) == ["Bo suggested", "Cy independent", "DI suggested"]
    expect scene.figures() == Figures { covered: 36, worked: 72, by_boss: 24, independently: 12 }

    for _ in 0..2 {
      to_cy = scene.ask_suggested(cook, cy)
      expect marks(scene)[0] == "Cy suggested"
      scene.withdraw(to_cy)
    }

    scene.unsuggest(cy)
    _ = scene.ask(cook, "Cy")
    expect marks(scene)[0] == "Cy independent"
  })
}

test "the candidate's pick stays marked as suggested once the suggestion is removed" {
  play(() => {
    scene = sent([analyst, cook])
    eli = scene.suggest(cook, "Eli")
    about_acme = scene.ask(analyst, "Eli")
    scene.unsuggest(eli)
    about_cook = scene.ask(cook, "ELI")
    _ = joined("Eli")
      .send(giving(about_cook, reference("2021-01", "2022-12", 5, relationship: :boss)))
    expect marks(scene) == ["ELI suggested", "Eli suggested"]
    expect scene.figures() == Figures { covered: 24, worked: 60, by_boss: 24 }

    scene.withdraw(about_acme)
    _ = scene.ask(analyst, "Eli")
    expect marks(scene) == ["ELI suggested", "Eli suggested"]

    other = scene.another("Baker", [cook])
    _ = other.ask(cook, "Eli")
    expect marks(other) == ["Eli independent"]
  })
}

test "an earlier mark stays, and a suggestion that's removed before any request leaves no trace" {
  play(() => {
    scene = sent([analyst, cook])
    _ = scene.ask(analyst, "Cy")
    _ = scene.ask_suggested(cook, scene.suggest(cook, "Cy"))
    scene.unsuggest(scene.suggest(cook, "Di"))
    _ = scene.ask(cook, "Di")
    expect marks(scene) == ["Cy suggested", "Di independent", "Cy independent"]
  })
}

test "a hold goes by the present suggestions, and not by a mark" {
  play(() => {
    scene = sent([analyst, cook, chef])
    eli = scene.suggest(cook, "Eli")
    about_acme = scene.ask(analyst, "Eli")
    scene.unsuggest(eli)
    scene.tick(cook)
    scene.remind_as_rita(about_acme)
    scene.withdraw(about_acme)
    _ = scene.ask(analyst, "Eli")
    expect marks(scene) == ["Eli independent"]
  })
}

test "in older data, a request has no mark, and covers nothing independently" with test_tabs {
  play(() => {
    restart_on(before_suggestions)
    scene = old_check()
    expect scene.figures() == Figures { covered: 24, worked: 36, by_boss: 24 }
    expect marks(scene) == ["Bo unmarked"]

    expect not scene.leads(analyst).is_on_hold
    _ = scene.ask_suggested(analyst, scene.suggest(analyst, "Di"))
    _ = scene.ask(analyst, "Cy")
    expect scene.open_report().texts(css(".replies :is(strong, .origin)"))
      == ["Bo", "Di", "Suggested by Ann", "Cy", "Independent"]
  })
}

// ## Through the page

test "the report gives each mark, and the months that are covered independently" with test_tabs {
  play(() => {
    scene = referenced()
    tab = scene.open_report()
    expect tab.is_visible("30 of 72 months, 24 by a boss, 12 independently")
    expect tab.texts(css(".replies :is(strong, .origin)"))
      == ["Bo", "Suggested by Ann", "Cy", "Independent"]
  })
}

test "a candidate suggests people on the page, and the recruiter asks one with a click"
    with test_tabs {
  play(() => {
    scene = sent([analyst, cook, chef])
    hers = scene.open_history()
    expect hers.count(css(".leads p", text: "You haven't suggested anyone.")) == 3
    for (name, relationship) in [
      ("Bo", "Boss"), ("Cy", "Colleague"), ("Di", "Boss"), ("Rita", "Boss"),
    ] {
      hers.click("Suggest someone for Analyst at Acme")
      hers.type("Their name", name)
      hers.type("Their email", "{name}@example.com")
      hers.click(relationship)
      hers.click("Suggest")
    }

    expect hers.texts(css(".field-error")) == ["Your recruiter can't be your referee."]
    hers.click("Cancel")
    hers.click("Remove Di from Analyst at Acme")
    listed: List<Text> = ["Bo", "Boss · bo@example.com", "Cy", "Colleague · cy@example.com"]
    under_acme = "[aria-label$='Analyst at Acme'] .suggestion"
    expect hers.texts(css("{under_acme} :is(strong, small)")) == listed

    report = scene.open_report()
    expect report.texts(css("{under_acme} :is(strong, small)")) == listed
    expect report.count(css(".suggestion")) == 2
    report.click("Ask Bo about Analyst at Acme")
    expect report.texts(css(".replies strong")) == ["Bo"]
    actions = css(".suggestion > :last-child")
    expect report.texts(actions) == ["Asked", "Ask"]
    expect becomes_true(5s, () => hers.texts(actions) == ["Asked", "Remove"])

    scene.close()
    for tab in [hers, report] {
      expect becomes_true(5s, () => tab.count(css(".leads button")) == 0)
      expect tab.count(css(".suggestion")) == 2
    }
  })
}
