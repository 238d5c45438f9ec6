import test_tabs { css }
import server/scenarios { becomes_true, checkpoint, wait }
import ../test/helpers/emails { notices_to }
import ../test/helpers/old_data { before_spellings, old_check, restart_on }
import ../test/helpers/samples { analyst, chef, contact, cook, giving, job, reference }
import ../test/helpers/scenes { Figures, Scene, opened, referenced, sent }
import ../test/helpers/users { joined, signed_in }
import ./inbox
import ./main { play }
import ./references
import ./report { Report }

with scenarios

const not_cedar = "Ann has asked you not to contact anyone at Cedar yet."

// The title of each position that's on hold, latest first.
fn on_hold(scene: Scene) -> List<Text> {
  scene.history().entries.filter(it => scene.leads(it.job).is_on_hold).map(it => Text(it.job.title))
}

test "a tick holds its employer's positions and those suggested for them, and changes no figure" {
  play(() => {
    (scene, since) = (referenced(), checkpoint())
    (eli, before) = (scene.suggest(cook, "Eli"), scene.report())
    scene.tick(chef)
    expect on_hold(scene) == ["Chef", "Cook"] and not scene.leads(cook).is_ticked
    expect scene.figures() == Figures { covered: 30, worked: 72, by_boss: 24, independently: 12 }
    expect before == Report { ..scene.report(), leads: before.leads }

    expect scene.ask_suggested(cook, eli) fails e and e.message == not_cedar
    expect scene.ask(analyst, "ELI") fails e and e.message == not_cedar
    expect scene.ask(chef, "Fay") fails e and e.message == not_cedar.replace("Cedar", "CEDAR")
    expect notices_to("Eli", since).is_empty() and notices_to("Fay", since).is_empty()
    _ = scene.ask(analyst, "Fay")

    scene.untick(chef)
    _ = scene.ask_suggested(cook, eli)
    expect on_hold(scene).is_empty() and notices_to("Eli", since).size == 1
  })
}

test "an earlier request can be answered or withdrawn, but its referee can't be reminded" {
  play(() => {
    scene = referenced()
    (to_gus, to_eli, gus) = (scene.ask(cook, "Gus"), scene.ask(analyst, "Eli"), joined("Gus"))
    shown = (gus.send(Server.references.get(to_gus)), gus.send(Server.inbox.list()))
    scene.tick(cook)
    _ = scene.suggest(cook, "Eli")
    for id in [to_gus, to_eli] {
      expect scene.remind_as_rita(id) fails e and e.message == not_cedar
    }

    expect (gus.send(Server.references.get(to_gus)), gus.send(Server.inbox.list())) == shown
    _ = gus.send(giving(to_gus, reference("2021-01", "2021-12", 3)))
    scene.withdraw(to_eli)
    expect scene.figures() == Figures { covered: 42, worked: 72, by_boss: 24, independently: 24 }
  })
}

test "only the candidate lifts a hold, and nobody can tick or untick in a closed check" {
  play(() => {
    scene = sent([analyst, cook, chef])
    _ = scene.ask(cook, "Gus")
    scene.tick(cook)
    for other in [scene.rita, signed_in("admin"), joined("Gus")] {
      expect other.send(Server.holds.set_ticked(scene.entry(cook).id, false)) fails e
        and e.kind is :not_found
    }

    scene.send_back()
    scene.close()
    expect scene.tick(analyst) fails e and e.message.contains("has been closed")
    expect scene.untick(cook) fails e and e.message.contains("has been closed")
    scene.reopen()
    scenarios.kill()
    scenarios.start([])
    expect on_hold(scene) == ["Chef", "Cook"]
  })
}

test "a hold lasts while any of its positions is ticked, and follows the history's edits" {
  play(() => {
    scene = sent([analyst, cook, chef])
    for held in [cook, chef] { scene.tick(held) }
    scene.untick(cook)
    expect on_hold(scene) == ["Chef", "Cook"]

    scene.send_back()
    moved = rows.Job { ..chef, employer: "Café Straße" }
    scene.change(chef, moved)
    expect on_hold(scene) == ["Chef"]
    scene.add(job("CAFE\u{301} STRASSE ", "2024-01", "2024-12"))
    expect on_hold(scene) == ["Designer", "Chef"]
    scene.remove(moved)
    expect on_hold(scene).is_empty()
  })
}

test "a hold and a suggestion count only in their own check" {
  play(() => {
    scene = sent([analyst, cook, chef])
    _ = scene.suggest(cook, "Eli")
    scene.tick(cook)
    other = scene.another("Baker", [cook])
    _ = other.ask(cook, "Eli")
    expect other.report().positions[0].referees[0].origin == :independent
  })
}

test "an email that's still waiting to go when a hold begins isn't sent" {
  play(() => {
    scene = sent([analyst, cook, chef])
    wait(20s)
    scenarios.set_peer("smtp", :down)
    (to_gus, _) = (scene.ask(cook, "Gus"), scene.ask(analyst, "Fay"))
    wait(1m)
    scene.tick(cook)
    since = checkpoint()
    scenarios.set_peer("smtp", :ok)
    wait(1h)
    expect notices_to("Gus", since).is_empty() and notices_to("Fay", since).size == 1

    scene.untick(cook)
    scene.remind_as_rita(to_gus)
    expect notices_to("Gus", since).size == 1
  })
}

test "a recruiter's reminder that a hold drops still counts toward the 24 hours" {
  play(() => {
    scene = sent([analyst, cook, chef])
    to_gus = scene.ask(cook, "Gus")
    wait(20s)
    scenarios.set_peer("smtp", :down)
    scene.remind_as_rita(to_gus)
    wait(1m)
    scene.tick(cook)
    since = checkpoint()
    scenarios.set_peer("smtp", :ok)
    wait(1h)
    scene.untick(cook)
    expect scene.remind_as_rita(to_gus) fails e and e.message.contains("in the last 24 hours")
    expect notices_to("Gus", since).is_empty()

    wait(23h)
    scene.remind_as_rita(to_gus)
    expect notices_to("Gus", since).size == 1
  })
}

test "a candidate ticks and unticks on the page, and both screens say what's on hold"
    with test_tabs {
  play(() => {
    scene = referenced()
    _ = (scene.suggest(cook, "Eli"), scene.ask(cook, "Gus"))
    hers = scene.open_history()
    checkbox = css("[aria-label='Referees for Chef at CEDAR'] input")
    hers.click(checkbox)
    expect hers.texts(css(".leads :is(h3, .badge)"))
      == ["Chef at CEDAR", "On hold", "Cook at Cedar", "On hold", "Analyst at Acme", "Asked"]
    still = "Requests already made can still be answered or withdrawn."
    expect hers.texts(css(".hold small")) == [
      "This stops new requests and reminders about CEDAR. {still}",
      "This is on hold, since you've ticked another position at Cedar. {still}",
      "This stops new requests and reminders about Acme. {still}",
    ]

    theirs = scene.open_report()
    asking = css("button:is([aria-label^='Ask a referee'], [aria-label^='Ask Eli'])")
    expect theirs.texts(css("[aria-label='Cook at Cedar'] .hold")) == ["On hold. {not_cedar}"]
    expect theirs.count(css(".hold")) == 2 and theirs.count(asking) == 1
    expect theirs.is_visible("42 months")
    theirs.click("Remind Gus")
    expect theirs.is_visible(not_cedar)

    hers.reload()
    expect hers.is_checked(checkbox)
    hers.click(checkbox)
    expect hers.texts(css(".leads .badge")) == ["Asked"]
    expect becomes_true(5s, () => theirs.count(css(".hold")) == 0 and theirs.count(asking) == 4)
    scene.close()
    expect becomes_true(5s, () => hers.is_disabled(checkbox))
  })
}

// ## Spellings

test "a hold covers another spelling of its employer, and no other employer" {
  set_time_limit(5m)
  play(() => {
    first = opened()
    for (one, other, is_same) in [
      ("Yapı Kredi", "YAPI KREDİ", true),
      ("İş Bankası", "iş bankası", true),
      ("Straße AG", "STRASSE AG", true),
      ("Cedar Ltd", "Cedar  Ltd", true),
      ("Cedar Ltd", "Cedar\u{A0}Ltd", true),
      ("McDonald's", "McDonald’s", true),
      ("Cedar", "Ce\u{200B}dar", true),
      ("Cedar", "Cedar\u{202E}", true),
      ("Cedar", "Cedar Ltd", false),
      ("Cedar Ltd", "CedarLtd", false),
      ("Café", "Cafe", false),
    ] {
      for names in [[one, other], [other, one]] {
        jobs = names.map(it => job(it, "2018-01", "2020-12"))
        scene = first.another("Cook", jobs)
        scene.tick(jobs[0])
        expect jobs.map(it => scene.leads(it).is_on_hold) == [true, is_same]

        since = checkpoint()
        if is_same {
          expect scene.ask(jobs[1], "Gus") fails e
            and e.message.contains("not to contact anyone at")
            and e.message.contains(names[1])
        } else {
          _ = scene.ask(jobs[1], "Gus")
        }

        expect notices_to("Gus", since).size == if is_same { 0 } else { 1 }
      }
    }
  })
}

test "in older data, a tick holds the other spelling, whose referee can still answer" {
  play(() => {
    restart_on(before_spellings)
    scene = old_check(vacancy: "Banker")
    found = scene.report()
    expect found.positions.map(it => it.entry.job.employer) == ["YAPI KREDİ", "Yapı Kredi"]
    expect found.leads.values().all(it => it.is_on_hold) and found.corrections.is_empty()

    (to_gus, since) = (copy found.positions[0].referees[0].id, checkpoint())
    expect scene.remind_as_rita(to_gus) fails e
      and e.message == not_cedar.replace("Cedar", "YAPI KREDİ")
    expect scene.remind_as_ann(to_gus) fails e and e.message == "You've put YAPI KREDİ on hold."
    expect notices_to("Gus", since).is_empty()
    _ = joined("Gus").send(giving(to_gus, reference("2021-01", "2022-12", 4)))
    expect scene.figures() == Figures { covered: 24, worked: 60, independently: 24 }
  })
}

test "a respelling that keeps a hold is still a correction" {
  play(() => {
    scene = sent([analyst, cook, chef])
    scene.tick(chef)
    scene.send_back()
    respelled = rows.Job { ..cook, employer: "Ce\u{200B}dar" }
    scene.change(cook, respelled)
    expect scene.report().corrections[0].changed[0].after == respelled
    expect on_hold(scene) == ["Chef", "Cook"]
  })
}

// Each row is one letter, in the ways that it can be typed. No two rows are the same letter.
const letters: List<List<Text>> = [
  [" ", "   ", "\u{A0}", "\u{2003} ", "\u{202F}", "\u{3000}"],
  ["i", "I", "ı", "İ", "I\u{307}", "i\u{307}"],
  ["í", "Í", "i\u{301}", "ı\u{301}", "İ\u{301}"],
  ["ị", "Ị", "ı\u{323}", "İ\u{323}", "I\u{323}\u{307}"],
  ["z", "Z"],
  ["ż", "Ż", "z\u{307}"],
  ["e", "E"],
  ["ệ", "Ệ", "ê\u{323}", "e\u{323}\u{302}", "E\u{302}\u{323}"],
  ["ß", "ss", "SS", "ẞ"],
  ["σ", "ς", "Σ"],
  ["'", "’", "‘", "ʼ"],
  ["\""],
  ["-"],
  ["2"],
  ["²"],
  ["ב"],
]

const invisibles: List<Text> = [
  "", "\u{200B}", "\u{200D}", "\u{200F}", "\u{202E}", "\u{2066}", "\u{AD}", "\u{34F}", "\u{FEFF}",
  "\u{FE0F}", "\u{E0041}", "\u{7F}", "\u{FFF9}",
]

type Letter = Int where 0 <= it < 16

// How one letter is typed, and what's typed after each of its characters.
data Typing { way: u8, invisible: u8 }

fn typed_name(spelled: [Letter], typings: [Typing]) -> Text {
  var name = ""
  for at, letter in spelled {
    (ways, typing) = (letters[letter], typings[at])
    for char in ways[Int(typing.way) % ways.size].chars {
      name.add("{char}{invisibles[Int(typing.invisible) % invisibles.size]}")
    }
  }

  name
}

// The letters of each word.
fn words_of(spelled: [Letter]) -> List<List<Letter>> {
  var found: List<List<Letter>> = [[]]
  for letter in spelled {
    if letter == 0 { found.push([]) } else { found[found.size - 1].push(letter) }
  }

  found.filter(it => not it.is_empty())
}

// Whether a tick at one employer forbids a request about another.
fn is_held_by(ticked: Str, other: Str) -> Bool {
  var db = State {}
  for (id, employer) in [("ticked", ticked), ("other", other)] {
    db.positions.insert(id, rows.Position {
      check_id: "check",
      job: job(employer, "2020-01", "2020-12"),
    })
  }

  db.ticks.put(("check", "ticked"), Tick {})
  asked = Request {
    check_id: "check",
    position_id: "other",
    referee: contact("Gus"),
    asked_at: Moment.epoch(),
  }

  db.hold_against(asked) is not none
}

test "two names share a hold exactly when their words have the same letters, however typed" (
  spelled: [Letter; 6],
  typings: [[Typing; 9]; 2],
) {
  ticked: List<Letter> = [4] + spelled
  var others: List<List<Letter>> = [ticked, [0] + ticked + [0]]
  for at in 1..ticked.size {
    others.push(ticked[..at] + ticked[at + 1..])
    for letter in 0..letters.size { others.push(ticked[..at] + [letter] + ticked[at + 1..]) }
  }

  for other in others {
    (one, two) = (typed_name(ticked, typings[0]), typed_name(other, typings[1]))
    expect (one, two, is_held_by(one, two)) == (one, two, words_of(ticked) == words_of(other))
  }
}
