import calls { Edit, Seen }
import test_tabs { css }
import server/scenarios { becomes_true, checkpoint }
import ../test/helpers/emails { notices_to }
import ../test/helpers/samples { contact, giving, job, reference }
import ../test/helpers/users { invited, joined, signed_in, try_joining }
import ./checks
import ./history { Entry }
import ./inbox
import ./leads {
  Career, Suggested, drafted_career, figures, referenced_career, sent_career, short_career,
}
import ./main { play }
import ./overview
import ./references
import ./reminders
import ./report { Report }
import ./requests

with scenarios

test "a candidate suggests someone, but not themselves, the recruiter or the same person twice" {
  play(() => {
    career = drafted_career()
    id = career.suggest(career.acme, "Bo", relationship: :boss)
    for (name, refusal) in [
      ("ANN", "You can't be your own referee."),
      ("RITA", "Your recruiter can't be your referee."),
      ("BO", "You've already suggested them for this position."),
    ] {
      expect career.suggest(career.acme, name) fails e and e.message == refusal
    }

    _ = career.suggest(career.cook, "Bo")
    expect career.leads(career.acme).suggestions
      == [Suggested { id, person: contact("Bo"), relationship: :boss, is_asked: false }]
    expect career.suggested(career.cook) == ["Bo"] and career.suggested(career.chef).is_empty()
  })
}

test "being suggested gives a person no email, no account and no sight of the check" {
  is_sent = each(false, true)
  play(() => {
    career = if is_sent { sent_career() } else { drafted_career() }
    ((cy, _), since) = (invited("Cy"), checkpoint())
    (_, id) = (career.suggest(career.acme, "Bo"), career.suggest(career.acme, "Cy"))
    expect notices_to("Bo", since).is_empty() and notices_to("Cy", since).is_empty()
    expect try_joining("Bo").contains("Nobody has asked this address")
    expect cy.send(Server.inbox.list()).is_empty()
    expect cy.send(Server.history.get(career.id)) fails e and e.kind is :not_found
    expect cy.send(Server.references.get(id)) fails e and e.kind is :not_found
  })
}

test "a position has up to ten suggestions, and removing one makes room" {
  play(() => {
    career = sent_career()
    first = career.suggest(career.chef, "Bo")
    for number in 2..=10 { _ = career.suggest(career.chef, "Person{number}") }
    expect career.suggest(career.chef, "Cy") fails e
      and e.message == "You can suggest up to 10 people for a position."
    _ = career.suggest(career.cook, "Cy")
    career.ann.send(Server.suggestions.remove(first))
    _ = career.suggest(career.chef, "Cy")
    names = career.suggested(career.chef)
    expect (names.size, names[0], names[9]) == (10, "Person2", "Cy")
  })
}

test "someone with a request about a position can't be suggested for it, or removed from it" {
  play(() => {
    career = sent_career()
    (for_acme, for_cook) = (career.suggest(career.acme, "Bo"), career.suggest(career.cook, "Bo"))
    (to_bo, _) = (career.ask(career.acme, "BO"), career.ask(career.acme, "Cy"))
    expect career.suggest(career.acme, "CY") fails e
      and e.message == "They've already been asked about this position."
    expect career.ann.send(Server.suggestions.remove(for_acme)) fails e
      and e.message == "Bo has been asked, so the suggestion stays."
    expect [career.acme, career.cook].map(it => career.leads(it).suggestions[0].is_asked)
      == [true, false]

    career.ann.send(Server.suggestions.remove(for_cook))
    _ = career.suggest(career.cook, "Cy")
    career.rita.send(Server.requests.withdraw(to_bo))
    career.ann.send(Server.suggestions.remove(for_acme))
    expect career.suggested(career.acme).is_empty() and career.suggested(career.cook) == ["Cy"]
  })
}

test "only the candidate suggests or removes anyone, and only while the check is open" {
  play(() => {
    career = sent_career()
    adding = Server.suggestions.add(career.acme.id, contact("Di"), :boss)
    removing = Server.suggestions.remove(career.suggest(career.acme, "Bo"))
    _ = career.ask(career.cook, "Bo")
    for other in [career.rita, signed_in("admin"), joined("Bo")] {
      expect other.send(adding) fails e and e.kind is :not_found
      expect other.send(removing) fails e and e.kind is :not_found
    }

    career.close()
    expect career.ann.send(adding) fails e and e.message.contains("has been closed")
    expect career.ann.send(removing) fails e and e.message.contains("has been closed")
  })
}

test "suggestions are no correction, stay through an edit, and go with their position or check" {
  play(() => {
    career = sent_career()
    Career { rita, ann, id, acme, cook, .. } = career
    _ = career.suggest(acme, "Bo")
    career.send_back()
    _ = career.suggest(cook, "Cy")
    expect career.report().corrections.is_empty()

    _ = ann.send(
      Server.history.update(acme.id, Edit.of(acme.job, job("Birch", "2010-01", "2010-12")))
    )
    ann.send(Server.history.remove(Seen.of(cook)))
    expect career.suggested(acme) == ["Bo"] and scenarios.stored_rows("suggestions").size == 1
    career.close()
    rita.send(Server.checks.delete(id))
    expect scenarios.stored_rows("suggestions").is_empty()
  })
}

test "asking someone without typing follows all the rules for asking" {
  play(() => {
    (career, since) = (drafted_career(), checkpoint())
    acme = career.acme
    [bo, cy, di] = ["Bo", "Cy", "Di"].map(name => career.suggest(acme, name)) else never
    expect career.ask_suggested(acme, bo) fails e
      and e.message == "Wait for Ann to send their history."
    career.send()
    for other in [career.ann, signed_in("admin")] {
      expect other.send(Server.requests.ask_suggested(Seen.of(acme), bo)) fails e
        and e.kind is :forbidden | :not_found
    }

    expect career.ask_suggested(Entry { ..acme, job: career.cook.job }, bo) fails e
      and e.code == "changed_elsewhere"
    to_bo = career.ask_suggested(acme, bo)
    expect notices_to("Bo", since).size == 1
    expect career.ask_suggested(acme, bo) fails e
      and e.message == "You've already asked them about this position."
    career.rita.send(Server.requests.withdraw(to_bo))
    _ = career.ask_suggested(acme, bo)

    career.ann.send(Server.suggestions.remove(cy))
    expect career.ask_suggested(acme, cy) fails e
      and e.message == "That suggestion has been removed."
    for number in 2..=10 { _ = career.ask(acme, "Referee{number}") }
    expect career.ask_suggested(acme, di) fails e
      and e.message == "A position can have up to 10 referees."
    career.close()
    expect career.ask_suggested(acme, di) fails e and e.message.contains("has been closed")
  })
}

// ## Marks

fn marks(found: Report) -> List<Text> {
  referees = found.positions.flat_map(it => it.referees)
  referees.map(it => "{it.contact.name} {it.origin?.name else "unmarked"}")
}

test "a request is marked by what was suggested anywhere in the check when it was made" {
  play(() => {
    career = referenced_career()
    expect figures(career.report()) == (30, 72, 24, 12)
    (cy, di) = (career.suggest(career.cook, "Cy"), career.suggest(career.cook, "Di"))
    expect marks(career.report()) == ["Bo suggested", "Cy independent"]
    expect career.report().corrections.is_empty()

    to_di = career.ask(career.acme, "DI")
    _ = joined("Di").send(giving(to_di, reference("2020-07", "2020-12", 4)))
    expect figures(career.report()) == (36, 72, 24, 12)
    career.ann.send(Server.suggestions.remove(di))
    expect marks(career.report()) == ["Bo suggested", "Cy independent", "DI suggested"]
    expect figures(career.report()) == (36, 72, 24, 12)

    for _ in 0..2 {
      to_cy = career.ask_suggested(career.cook, cy)
      expect marks(career.report())[0] == "Cy suggested"
      career.rita.send(Server.requests.withdraw(to_cy))
    }

    career.ann.send(Server.suggestions.remove(cy))
    _ = career.ask(career.cook, "Cy")
    expect marks(career.report())[0] == "Cy independent"
  })
}

test "the candidate's pick stays marked as suggested once the suggestion is removed" {
  play(() => {
    career = short_career()
    Career { rita, ann, acme, cook, .. } = career
    eli = career.suggest(cook, "Eli")
    about_acme = career.ask(acme, "Eli")
    ann.send(Server.suggestions.remove(eli))
    about_cook = career.ask(cook, "ELI")
    _ = joined("Eli")
      .send(giving(about_cook, reference("2021-01", "2022-12", 5, relationship: :boss)))
    expect marks(career.report()) == ["ELI suggested", "Eli suggested"]
    expect figures(career.report()) == (24, 60, 24, 0)

    rita.send(Server.requests.withdraw(about_acme))
    _ = career.ask(acme, "Eli")
    expect marks(career.report()) == ["ELI suggested", "Eli suggested"]

    other = Career { ..career, id: rita.send(Server.checks.open(contact("Ann"), "Baker")) }
    again = Entry { ..cook, id: ann.send(Server.history.add(other.id, cook.job)) }
    other.send()
    _ = other.ask(again, "Eli")
    expect marks(other.report()) == ["Eli independent"]
  })
}

test "an earlier mark stays, and a suggestion that's removed before any request leaves no trace" {
  play(() => {
    career = short_career()
    _ = career.ask(career.acme, "Cy")
    _ = career.ask_suggested(career.cook, career.suggest(career.cook, "Cy"))
    career.ann.send(Server.suggestions.remove(career.suggest(career.cook, "Di")))
    _ = career.ask(career.cook, "Di")
    expect marks(career.report()) == ["Cy suggested", "Di independent", "Cy independent"]
  })
}

test "a hold goes by the present suggestions, and not by a mark" {
  play(() => {
    career = sent_career()
    eli = career.suggest(career.cook, "Eli")
    about_acme = career.ask(career.acme, "Eli")
    career.ann.send(Server.suggestions.remove(eli))
    career.tick(career.cook)
    career.rita.send(Server.reminders.to_referee(about_acme))
    career.rita.send(Server.requests.withdraw(about_acme))
    _ = career.ask(career.acme, "Eli")
    expect marks(career.report()) == ["Eli independent"]
  })
}

// The DATA folder of a scene that ran on the last build that had no suggestions. Ann has sent Acme,
// from 2018 to 2020, and Bo has spoken for the first two years as her boss.
const old_data = embed "before_suggestions/"

test "in older data, a request has no mark, and covers nothing independently" with test_tabs {
  play(() => {
    scenarios.kill()
    for (name, contents) in old_data { scenarios.write_file("old/{name}", contents) }
    scenarios.start(["DATA=old"])
    scenarios.wait(25h)  // Every scene uses the same idempotency keys, so let that one's expire.
    (rita, ann) = (signed_in("Rita"), signed_in("Ann"))
    id = copy rita.send(Server.overview.get(false)).summaries[0].id
    found = rita.send(Server.report.get(id))
    expect figures(found) == (24, 36, 24, 0) and marks(found) == ["Bo unmarked"]

    acme = found.positions[0].entry
    expect not found.leads[acme.id].is_on_hold
    di = ann.send(Server.suggestions.add(acme.id, contact("Di"), :colleague))
    _ = rita.send(Server.requests.ask_suggested(Seen.of(acme), di))
    _ = rita.send(Server.requests.ask(Seen.of(acme), contact("Cy")))
    expect rita.open_tab("/checks/{id}").texts(css(".replies :is(strong, .origin)"))
      == ["Bo", "Di", "Suggested by Ann", "Cy", "Independent"]
  })
}

// ## Through the page

test "the report gives each mark, and the months that are covered independently" with test_tabs {
  play(() => {
    career = referenced_career()
    tab = career.rita.open_tab("/checks/{career.id}")
    expect tab.is_visible("30 of 72 months, 24 by a boss, 12 independently")
    expect tab.texts(css(".replies :is(strong, .origin)"))
      == ["Bo", "Suggested by Ann", "Cy", "Independent"]
  })
}

test "a candidate suggests people on the page, and the recruiter asks one with a click"
    with test_tabs {
  play(() => {
    career = sent_career()
    hers = career.ann.open_tab("/history/{career.id}")
    expect hers.count(css(".leads p", text: "You haven't suggested anyone.")) == 3
    for (name, relationship) in [
      ("Bo", "Boss"), ("Cy", "Colleague"), ("Di", "Boss"), ("Rita", "Boss"),
    ] {
      hers.click("Suggest someone for Analyst at Acme")
      hers.type("Their name", name)
      hers.type("Their email", "{name}@example.com")
      hers.click(relationship)
      hers.click("Suggest")
    }

    expect hers.texts(css(".field-error")) == ["Your recruiter can't be your referee."]
    hers.click("Cancel")
    hers.click("Remove Di from Analyst at Acme")
    listed: List<Text> = ["Bo", "Boss · bo@example.com", "Cy", "Colleague · cy@example.com"]
    under_acme = "[aria-label$='Analyst at Acme'] .suggestion"
    expect hers.texts(css("{under_acme} :is(strong, small)")) == listed

    report = career.rita.open_tab("/checks/{career.id}")
    expect report.texts(css("{under_acme} :is(strong, small)")) == listed
    expect report.count(css(".suggestion")) == 2
    report.click("Ask Bo about Analyst at Acme")
    expect report.texts(css(".replies strong")) == ["Bo"]
    actions = css(".suggestion > :last-child")
    expect report.texts(actions) == ["Asked", "Ask"]
    expect becomes_true(5s, () => hers.texts(actions) == ["Asked", "Remove"])

    career.close()
    for tab in [hers, report] {
      expect becomes_true(5s, () => tab.count(css(".leads button")) == 0)
      expect tab.count(css(".suggestion")) == 2
    }
  })
}
