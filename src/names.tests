import calls { Edit, Seen }
import test_tabs { css }
import server/scenarios { becomes_true, checkpoint, wait }
import ../test/helpers/emails { notices_to }
import ../test/helpers/samples { job, reference }
import ../test/helpers/users { joined, signed_in }
import ./checks
import ./corrections { Correction }
import ./history
import ./inbox { Progress }
import ./leads { Career, drafted_career, referenced_career, sent_career }
import ./main { play }
import ./overview
import ./references
import ./rows { Reference }
import ./suggestions

with scenarios

const too_soon = "You've asked for names for this position in the last 24 hours."
const not_waiting = "Nobody is waiting for names for this position."

fn progress(career: Career) -> Progress { career.ann.send(Server.inbox.list())[0].progress }

test "a check is to do until each position that wants names has an answer" {
  play(() => {
    career = referenced_career()
    Career { acme, cook, chef, .. } = career
    (_, since) = (career.ask(cook, "Gus"), checkpoint())
    for entry in [acme, cook] { career.ask_for_names(entry) }
    expect notices_to("Ann", since).size == 2 and progress(career) is :to_do
    expect career.leads(acme).names == :waiting and career.leads(chef).names is none

    (di, _) = (career.suggest(acme, "Di"), career.suggest(chef, "Eli"))
    expect progress(career) is :to_do and career.leads(chef).names is none
    career.have_nobody_else(cook)
    expect progress(career) is :sent and career.leads(cook).names == :nobody_else
    for entry in [acme, cook, chef] {
      expect career.have_nobody_else(entry) fails e and e.message == not_waiting
    }

    career.ann.send(Server.suggestions.remove(di))
    _ = career.suggest(cook, "Fay")
    expect progress(career) is :sent and career.leads(cook).names == :suggested
  })
}

test "names are asked for once in 24 hours, whatever the answer, and asking again clears that" {
  play(() => {
    career = sent_career()
    career.ask_for_names(career.acme)
    expect career.ask_for_names(career.acme) fails e and e.message == too_soon
    career.have_nobody_else(career.acme)
    wait(24h - 1m)
    expect career.ask_for_names(career.acme) fails e and e.message == too_soon
    wait(1m)
    career.ask_for_names(career.acme)
    expect progress(career) is :to_do and career.leads(career.acme).names == :waiting
  })
}

test "only the recruiter asks, while the history is sent, and only the candidate answers" {
  play(() => {
    career = drafted_career()
    Career { rita, ann, acme, .. } = career
    expect career.ask_for_names(acme) fails e and e.message == "Wait for Ann to send their history."
    career.send()
    expect ann.send(Server.names.ask(acme.id)) fails e and e.kind is :forbidden
    expect signed_in("admin").send(Server.names.ask(acme.id)) fails e and e.kind is :not_found
    career.ask_for_names(acme)
    for other in [rita, signed_in("admin")] {
      expect other.send(Server.names.have_nobody_else(acme.id)) fails e and e.kind is :not_found
    }

    career.send_back()
    expect career.ask_for_names(career.cook) fails e and e.message.starts_with("Wait for Ann")
    _ = ann.send(
      Server.history.update(acme.id, Edit.of(acme.job, job("Birch", "2010-01", "2010-12")))
    )
    career.have_nobody_else(acme)
    expect progress(career) is :to_do and career.leads(acme).names == :nobody_else
  })
}

test "a position takes its suggestions, tick and asking with it, and so does a check" {
  play(() => {
    career = referenced_career()
    Career { rita, ann, id, acme, cook, chef } = career
    for number in 1..=10 { _ = career.suggest(chef, "Person{number}") }
    career.tick(chef)
    career.ask_for_names(chef)
    career.send_back()
    ann.send(Server.history.remove(Seen.of(chef)))
    career.send()
    expect not career.leads(cook).is_on_hold and progress(career) is :sent
    expect career.report().corrections
      == [Correction { changed: [], removed: [chef.job], added: [], is_sent: true }]
    expect rita.send(Server.overview.get(false)).summaries[0].is_history_changed

    career.tick(cook)
    career.ask_for_names(cook)
    career.close()
    expect progress(career) is :closed
    expect career.suggest(acme, "Di") fails e and e.message.contains("has been closed")
    expect career.tick(acme) fails e and e.message.contains("has been closed")
    expect career.ask_for_names(acme) fails e and e.message.contains("has been closed")
    expect career.have_nobody_else(cook) fails e and e.message.contains("has been closed")

    rita.send(Server.checks.delete(id))
    wait(25h)  // The server holds its answers for a day, and some of those are ids.
    left = scenarios.stored_rows().filter(row => {
      [id, acme.id, cook.id, chef.id].any(it => "{row.key} {row.value}".contains(it))
    })

    expect left.is_empty()
  })
}

fn screens_of(career: Career) -> List<Text> {
  [career.ann.open_tab("/inbox").screen(), career.ann.open_tab("/history/{career.id}").screen()]
}

test "at no stage can the candidate tell that Cy gave other dates, or that Gus declined"
    with test_tabs {
  secret_stage = each(0..3)
  play(() => {
    (career, since) = (referenced_career(), checkpoint())
    (to_gus, gus, cy) = (career.ask(career.cook, "Gus"), joined("Gus"), signed_in("Cy"))
    for stage in 0..3 {
      if stage == 1 {
        for entry in [career.acme, career.cook] { career.ask_for_names(entry) }
      } else if stage == 2 {
        _ = career.suggest(career.acme, "Di")
        career.have_nobody_else(career.cook)
      }

      if stage != secret_stage { continue }
      before = screens_of(career)
      (was, now) = (reference("2019-07", "2020-06", 4), reference("2018-01", "2020-12", 1))
      _ = cy.send(
        Server.references.give(cy.send(Server.inbox.list())[0].id, Edit<Reference?>.of(was, now))
      )
      gus.send(Server.references.decline(to_gus, "Never again"))
      expect screens_of(career) == before
    }

    expect notices_to("Ann", since).map(text => text.lines().join("|")).sorted()
      == ["Analyst at Acme", "Cook at Cedar"].map(position => {
        "Rita is checking your references for Head of Design.|"
          + "Please suggest referees for your time as {position}.||"
          + "Open this link, and sign in or create an account with this email address:||"
          + "https://app.example/history/{career.id}"
      })
  })
}

test "a recruiter asks for names on the page, and both screens follow the answers" with test_tabs {
  play(() => {
    career = sent_career()
    theirs = career.rita.open_tab("/checks/{career.id}")
    for name in ["Analyst at Acme", "Cook at Cedar"] {
      theirs.click("Ask for names for {name}")
      expect theirs.texts(css("[aria-label='{name}'] .names")) == ["Waiting for names"]
    }

    hers = career.ann.open_tab("/inbox")
    expect hers.texts(css("main .status")) == ["To do"]
    hers.click("Your work history, for Head of Design")
    expect hers.texts(css("main > .alert")) == [
      "You've sent your history. Rita would like you to suggest referees for Cook at Cedar, Analyst at Acme.",
    ]
    asked = "Rita has asked you for names for this position."
    expect hers.texts(css(".leads :is(h3, .names p)"))
      == ["Chef at CEDAR", "Cook at Cedar", asked, "Analyst at Acme", asked]

    _ = career.suggest(career.acme, "Di")
    hers.click("I have nobody else for Cook at Cedar")
    expect hers.texts(css(".names")) == ["You've told Rita that you have nobody else."]
    expect hers.is_visible("You've sent your history. There's nothing more for you to do.")
    expect hers.count(css("nav .badge")) == 0
    theirs.reload()
    expect theirs.count(css(".names")) == 1
    expect theirs.texts(css("[aria-label='Cook at Cedar'] .names"))
      == ["Ann answered “I have nobody else”."]

    theirs.click("Ask for names for Chef at CEDAR")
    career.close()
    expect becomes_true(5s, () => hers.is_visible("Rita has closed this check."))
    expect not hers.is_visible(asked) and hers.count(css("main button")) == 0
  })
}
