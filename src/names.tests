import calls { Edit }
import test_tabs { css }
import server/scenarios { becomes_true, checkpoint, wait }
import ../test/helpers/emails { notices_to }
import ../test/helpers/samples { analyst, chef, cook, job, reference }
import ../test/helpers/scenes { Scene, drafted, referenced, sent, tables_with }
import ../test/helpers/users { joined, signed_in }
import ./corrections { Correction }
import ./inbox { Progress }
import ./main { play }
import ./references
import ./rows { Reference }

with scenarios

const too_soon = "You've asked for names for this position in the last 24 hours."
const not_waiting = "Nobody is waiting for names for this position."

fn progress(scene: Scene) -> Progress { scene.ann.send(Server.inbox.list())[0].progress }

test "a check is to do until each position that wants names has an answer" {
  play(() => {
    scene = referenced()
    (_, since) = (scene.ask(cook, "Gus"), checkpoint())
    for held in [analyst, cook] { scene.ask_for_names(held) }
    expect notices_to("Ann", since).size == 2 and progress(scene) is :to_do
    expect scene.leads(analyst).names == :waiting and scene.leads(chef).names is none

    (di, _) = (scene.suggest(analyst, "Di"), scene.suggest(chef, "Eli"))
    expect progress(scene) is :to_do and scene.leads(chef).names is none
    scene.have_nobody_else(cook)
    expect progress(scene) is :sent and scene.leads(cook).names == :nobody_else
    for held in [analyst, cook, chef] {
      expect scene.have_nobody_else(held) fails e and e.message == not_waiting
    }

    scene.unsuggest(di)
    _ = scene.suggest(cook, "Fay")
    expect progress(scene) is :sent and scene.leads(cook).names == :suggested
  })
}

test "names are asked for once in 24 hours, whatever the answer, and asking again clears that" {
  play(() => {
    scene = sent([analyst, cook, chef])
    scene.ask_for_names(analyst)
    expect scene.ask_for_names(analyst) fails e and e.message == too_soon
    scene.have_nobody_else(analyst)
    wait(24h - 1m)
    expect scene.ask_for_names(analyst) fails e and e.message == too_soon
    wait(1m)
    scene.ask_for_names(analyst)
    expect progress(scene) is :to_do and scene.leads(analyst).names == :waiting
  })
}

test "only the recruiter asks, while the history is sent, and only the candidate answers" {
  play(() => {
    scene = drafted([analyst, cook, chef])
    expect scene.ask_for_names(analyst) fails e
      and e.message == "Wait for Ann to send their history."
    scene.send()
    position_id = scene.entry(analyst).id
    expect scene.ann.send(Server.names.ask(position_id)) fails e and e.kind is :forbidden
    expect signed_in("admin").send(Server.names.ask(position_id)) fails e and e.kind is :not_found
    scene.ask_for_names(analyst)
    for other in [scene.rita, signed_in("admin")] {
      expect other.send(Server.names.have_nobody_else(position_id)) fails e and e.kind is :not_found
    }

    scene.send_back()
    expect scene.ask_for_names(cook) fails e and e.message.starts_with("Wait for Ann")
    birch = job("Birch", "2010-01", "2010-12")
    scene.change(analyst, birch)
    scene.have_nobody_else(birch)
    expect progress(scene) is :to_do and scene.leads(birch).names == :nobody_else
  })
}

test "a position takes its suggestions, tick and asking with it, and so does a check" {
  play(() => {
    scene = referenced()
    ids = [scene.id] + scene.history().entries.map(it => it.id)
    for number in 1..=10 { _ = scene.suggest(chef, "Person{number}") }
    scene.tick(chef)
    scene.ask_for_names(chef)
    scene.send_back()
    scene.remove(chef)
    scene.send()
    expect not scene.leads(cook).is_on_hold and progress(scene) is :sent
    expect scene.report().corrections
      == [Correction { changed: [], removed: [chef], added: [], is_sent: true }]
    expect scene.summary().is_history_changed

    scene.tick(cook)
    scene.ask_for_names(cook)
    scene.close()
    expect progress(scene) is :closed
    expect scene.suggest(analyst, "Di") fails e and e.message.contains("has been closed")
    expect scene.tick(analyst) fails e and e.message.contains("has been closed")
    expect scene.ask_for_names(analyst) fails e and e.message.contains("has been closed")
    expect scene.have_nobody_else(cook) fails e and e.message.contains("has been closed")

    scene.delete()
    expect tables_with(ids).is_empty()
  })
}

fn screens_of(scene: Scene) -> List<Text> {
  [scene.ann.open_tab("/inbox").screen(), scene.open_history().screen()]
}

test "at no stage can the candidate tell that Cy gave other dates, or that Gus declined"
    with test_tabs {
  secret_stage = each(0..3)
  play(() => {
    (scene, since) = (referenced(), checkpoint())
    (to_gus, gus, cy) = (scene.ask(cook, "Gus"), joined("Gus"), signed_in("Cy"))
    for stage in 0..3 {
      if stage == 1 {
        for held in [analyst, cook] { scene.ask_for_names(held) }
      } else if stage == 2 {
        _ = scene.suggest(analyst, "Di")
        scene.have_nobody_else(cook)
      }

      if stage != secret_stage { continue }
      before = screens_of(scene)
      (was, now) = (reference("2019-07", "2020-06", 4), reference("2018-01", "2020-12", 1))
      _ = cy.send(Server.references.give(scene.request_to("Cy"), Edit<Reference?>.of(was, now)))
      gus.send(Server.references.decline(to_gus, "Never again"))
      expect screens_of(scene) == before
    }

    expect notices_to("Ann", since).map(text => text.lines().join("|")).sorted()
      == ["Analyst at Acme", "Cook at Cedar"].map(position => {
        "Rita is checking your references for Head of Design.|"
          + "Please suggest referees for your time as {position}.||"
          + "Open this link, and sign in or create an account with this email address:||"
          + "https://app.example/history/{scene.id}"
      })
  })
}

test "a recruiter asks for names on the page, and both screens follow the answers" with test_tabs {
  play(() => {
    scene = sent([analyst, cook, chef])
    theirs = scene.open_report()
    for name in ["Analyst at Acme", "Cook at Cedar"] {
      theirs.click("Ask for names for {name}")
      expect theirs.texts(css("[aria-label='{name}'] .names")) == ["Waiting for names"]
    }

    hers = scene.ann.open_tab("/inbox")
    expect hers.texts(css("main .status")) == ["To do"]
    hers.click("Your work history, for Head of Design")
    expect hers.texts(css("main > .alert")) == [
      "You've sent your history. Rita would like you to suggest referees for Cook at Cedar, Analyst at Acme.",
    ]
    asked = "Rita has asked you for names for this position."
    expect hers.texts(css(".leads :is(h3, .names p)"))
      == ["Chef at CEDAR", "Cook at Cedar", asked, "Analyst at Acme", asked]

    _ = scene.suggest(analyst, "Di")
    hers.click("I have nobody else for Cook at Cedar")
    expect hers.texts(css(".names")) == ["You've told Rita that you have nobody else."]
    expect hers.is_visible("You've sent your history. There's nothing more for you to do.")
    expect hers.count(css("nav .badge")) == 0
    theirs.reload()
    expect theirs.count(css(".names")) == 1
    expect theirs.texts(css("[aria-label='Cook at Cedar'] .names"))
      == ["Ann answered “I have nobody else”."]

    theirs.click("Ask for names for Chef at CEDAR")
    scene.close()
    expect becomes_true(5s, () => hers.is_visible("Rita has closed this check."))
    expect not hers.is_visible(asked) and hers.count(css("main button")) == 0
  })
}
