import calls { Edit, Seen }
import test_tabs { css }
import server/scenarios { becomes_true, checkpoint, wait }
import ../test/helpers/emails { notices_to }
import ../test/helpers/samples { contact, giving, job, reference }
import ../test/helpers/scenes { Scene, opened }
import ../test/helpers/users { joined, signed_in }
import ./checks
import ./history { Entry }
import ./inbox
import ./leads { Career, figures, referenced_career, sent_career }
import ./main { play }
import ./overview
import ./references
import ./reminders
import ./report { Report }
import ./requests

with scenarios

const not_cedar = "Ann has asked you not to contact anyone at Cedar yet."

// The title of each position that's on hold, latest first.
fn on_hold(career: Career) -> List<Text> {
  career.history().entries.filter(it => career.leads(it).is_on_hold).map(it => Text(it.job.title))
}

test "a tick holds its employer's positions and those suggested for them, and changes no figure" {
  play(() => {
    (career, since) = (referenced_career(), checkpoint())
    Career { acme, cook, chef, .. } = career
    (eli, before) = (career.suggest(cook, "Eli"), career.report())
    career.tick(chef)
    expect on_hold(career) == ["Chef", "Cook"] and not career.leads(cook).is_ticked
    expect figures(career.report()) == (30, 72, 24, 12)
    expect before == Report { ..career.report(), leads: before.leads }

    expect career.ask_suggested(cook, eli) fails e and e.message == not_cedar
    expect career.ask(acme, "ELI") fails e and e.message == not_cedar
    expect career.ask(chef, "Fay") fails e and e.message == not_cedar.replace("Cedar", "CEDAR")
    expect notices_to("Eli", since).is_empty() and notices_to("Fay", since).is_empty()
    _ = career.ask(acme, "Fay")

    career.untick(chef)
    _ = career.ask_suggested(cook, eli)
    expect on_hold(career).is_empty() and notices_to("Eli", since).size == 1
  })
}

test "an earlier request can be answered or withdrawn, but its referee can't be reminded" {
  play(() => {
    career = referenced_career()
    Career { rita, acme, cook, .. } = career
    (to_gus, to_eli, gus) = (career.ask(cook, "Gus"), career.ask(acme, "Eli"), joined("Gus"))
    shown = (gus.send(Server.references.get(to_gus)), gus.send(Server.inbox.list()))
    career.tick(cook)
    _ = career.suggest(cook, "Eli")
    for id in [to_gus, to_eli] {
      expect rita.send(Server.reminders.to_referee(id)) fails e and e.message == not_cedar
    }

    expect (gus.send(Server.references.get(to_gus)), gus.send(Server.inbox.list())) == shown
    _ = gus.send(giving(to_gus, reference("2021-01", "2021-12", 3)))
    rita.send(Server.requests.withdraw(to_eli))
    expect figures(career.report()) == (42, 72, 24, 24)
  })
}

test "only the candidate lifts a hold, and nobody can tick or untick in a closed check" {
  play(() => {
    career = sent_career()
    _ = career.ask(career.cook, "Gus")
    career.tick(career.cook)
    for other in [career.rita, signed_in("admin"), joined("Gus")] {
      expect other.send(Server.holds.set_ticked(career.cook.id, false)) fails e
        and e.kind is :not_found
    }

    career.send_back()
    career.close()
    expect career.tick(career.acme) fails e and e.message.contains("has been closed")
    expect career.untick(career.cook) fails e and e.message.contains("has been closed")
    career.rita.send(Server.checks.set_closed(career.id, false))
    scenarios.kill()
    scenarios.start([])
    expect on_hold(career) == ["Chef", "Cook"]
  })
}

test "a hold lasts while any of its positions is ticked, and follows the history's edits" {
  play(() => {
    career = sent_career()
    Career { ann, id, cook, chef, .. } = career
    for entry in [cook, chef] { career.tick(entry) }
    career.untick(cook)
    expect on_hold(career) == ["Chef", "Cook"]

    career.send_back()
    moved = Entry { ..chef, job: rows.Job { ..chef.job, employer: "Café Straße" } }
    _ = ann.send(Server.history.update(chef.id, Edit.of(chef.job, moved.job)))
    expect on_hold(career) == ["Chef"]
    _ = ann.send(Server.history.add(id, job("CAFE\u{301} STRASSE ", "2024-01", "2024-12")))
    expect on_hold(career) == ["Designer", "Chef"]
    ann.send(Server.history.remove(Seen.of(moved)))
    expect on_hold(career).is_empty()
  })
}

test "a hold and a suggestion count only in their own check" {
  play(() => {
    career = sent_career()
    _ = career.suggest(career.cook, "Eli")
    career.tick(career.cook)
    other = Career { ..career, id: career.rita.send(Server.checks.open(contact("Ann"), "Baker")) }
    cook = Entry {
      ..career.cook,
      id: other.ann.send(Server.history.add(other.id, career.cook.job)),
    }

    other.send()
    _ = other.ask(cook, "Eli")
    expect other.report().positions[0].referees[0].origin == :independent
  })
}

test "an email that's still waiting to go when a hold begins isn't sent" {
  play(() => {
    career = sent_career()
    wait(20s)
    scenarios.set_peer("smtp", :down)
    (to_gus, _) = (career.ask(career.cook, "Gus"), career.ask(career.acme, "Fay"))
    wait(1m)
    career.tick(career.cook)
    since = checkpoint()
    scenarios.set_peer("smtp", :ok)
    wait(1h)
    expect notices_to("Gus", since).is_empty() and notices_to("Fay", since).size == 1

    career.untick(career.cook)
    career.rita.send(Server.reminders.to_referee(to_gus))
    expect notices_to("Gus", since).size == 1
  })
}

test "a recruiter's reminder that a hold drops still counts toward the 24 hours" {
  play(() => {
    career = sent_career()
    reminding = Server.reminders.to_referee(career.ask(career.cook, "Gus"))
    wait(20s)
    scenarios.set_peer("smtp", :down)
    career.rita.send(reminding)
    wait(1m)
    career.tick(career.cook)
    since = checkpoint()
    scenarios.set_peer("smtp", :ok)
    wait(1h)
    career.untick(career.cook)
    expect career.rita.send(reminding) fails e and e.message.contains("in the last 24 hours")
    expect notices_to("Gus", since).is_empty()

    wait(23h)
    career.rita.send(reminding)
    expect notices_to("Gus", since).size == 1
  })
}

test "a candidate ticks and unticks on the page, and both screens say what's on hold"
    with test_tabs {
  play(() => {
    career = referenced_career()
    _ = (career.suggest(career.cook, "Eli"), career.ask(career.cook, "Gus"))
    hers = career.ann.open_tab("/history/{career.id}")
    chef = css("[aria-label='Referees for Chef at CEDAR'] input")
    hers.click(chef)
    expect hers.texts(css(".leads :is(h3, .badge)"))
      == ["Chef at CEDAR", "On hold", "Cook at Cedar", "On hold", "Analyst at Acme", "Asked"]
    still = "Requests already made can still be answered or withdrawn."
    expect hers.texts(css(".hold small")) == [
      "This stops new requests and reminders about CEDAR. {still}",
      "This is on hold, since you've ticked another position at Cedar. {still}",
      "This stops new requests and reminders about Acme. {still}",
    ]

    theirs = career.rita.open_tab("/checks/{career.id}")
    asking = css("button:is([aria-label^='Ask a referee'], [aria-label^='Ask Eli'])")
    expect theirs.texts(css("[aria-label='Cook at Cedar'] .hold")) == ["On hold. {not_cedar}"]
    expect theirs.count(css(".hold")) == 2 and theirs.count(asking) == 1
    expect theirs.is_visible("42 months")
    theirs.click("Remind Gus")
    expect theirs.is_visible(not_cedar)

    hers.reload()
    expect hers.is_checked(chef)
    hers.click(chef)
    expect hers.texts(css(".leads .badge")) == ["Asked"]
    expect becomes_true(5s, () => theirs.count(css(".hold")) == 0 and theirs.count(asking) == 4)
    career.close()
    expect becomes_true(5s, () => hers.is_disabled(chef))
  })
}

// ## Spellings

test "a hold covers another spelling of its employer, and no other employer" {
  set_time_limit(5m)
  play(() => {
    first = opened()
    for (one, other, is_same) in [
      ("Yapı Kredi", "YAPI KREDİ", true),
      ("İş Bankası", "iş bankası", true),
      ("Straße AG", "STRASSE AG", true),
      ("Cedar Ltd", "Cedar  Ltd", true),
      ("Cedar Ltd", "Cedar\u{A0}Ltd", true),
      ("McDonald's", "McDonald’s", true),
      ("Cedar", "Ce\u{200B}dar", true),
      ("Cedar", "Cedar\u{202E}", true),
      ("Cedar", "Cedar Ltd", false),
      ("Cedar Ltd", "CedarLtd", false),
      ("Café", "Cafe", false),
    ] {
      for names in [[one, other], [other, one]] {
        jobs = names.map(it => job(it, "2018-01", "2020-12"))
        scene = first.another("Cook", jobs)
        scene.ann.send(Server.holds.set_ticked(scene.entry(jobs[0]).id, true))
        expect jobs.map(it => scene.report().leads[scene.entry(it).id].is_on_hold)
          == [true, is_same]

        since = checkpoint()
        if is_same {
          expect scene.ask(jobs[1], "Gus") fails e
            and e.message.contains("not to contact anyone at")
            and e.message.contains(names[1])
        } else {
          _ = scene.ask(jobs[1], "Gus")
        }

        expect notices_to("Gus", since).size == if is_same { 0 } else { 1 }
      }
    }
  })
}

// The DATA folder of a scene that ran on the last build whose holds ignored little but case. Rita
// has two checks on Ann. In "Banker", Ann ticked Yapı Kredi, and Gus was then asked about YAPI
// KREDİ. In "Chef", she corrected the first year of three positions from 2012 to 2010.
const old_data = embed "before_spellings/"

pub fn opened_in_old_data(vacancy: Str) -> Scene {
  scenarios.kill()
  for (name, contents) in old_data { scenarios.write_file("old/{name}", contents) }
  scenarios.start(["DATA=old"])
  wait(25h)  // Every scene uses the same idempotency keys, so let that one's expire.
  rita = signed_in("Rita")
  found = rita.send(Server.overview.get(false)).summaries.first_where(it => it.vacancy == vacancy)
  Scene { rita, ann: signed_in("Ann"), id: (found else panic("no such check")).id }
}

test "in older data, a tick holds the other spelling, whose referee can still answer" {
  play(() => {
    Scene { rita, ann, id } = opened_in_old_data("Banker")
    found = rita.send(Server.report.get(id))
    expect found.positions.map(it => it.entry.job.employer) == ["YAPI KREDİ", "Yapı Kredi"]
    expect found.leads.values().all(it => it.is_on_hold) and found.corrections.is_empty()

    (to_gus, since) = (copy found.positions[0].referees[0].id, checkpoint())
    expect rita.send(Server.reminders.to_referee(to_gus)) fails e
      and e.message == not_cedar.replace("Cedar", "YAPI KREDİ")
    expect ann.send(Server.reminders.from_candidate(to_gus)) fails e
      and e.message == "You've put YAPI KREDİ on hold."
    expect notices_to("Gus", since).is_empty()
    _ = joined("Gus").send(giving(to_gus, reference("2021-01", "2022-12", 4)))
    expect figures(rita.send(Server.report.get(id))) == (24, 60, 0, 24)
  })
}

test "a respelling that keeps a hold is still a correction" {
  play(() => {
    career = sent_career()
    career.tick(career.chef)
    career.send_back()
    respelled = rows.Job { ..career.cook.job, employer: "Ce\u{200B}dar" }
    _ = career.ann.send(Server.history.update(career.cook.id, Edit.of(career.cook.job, respelled)))
    expect career.report().corrections[0].changed[0].after == respelled
    expect on_hold(career) == ["Chef", "Cook"]
  })
}

// Each row is one letter, in the ways that it can be typed. No two rows are the same letter.
const letters: List<List<Text>> = [
  [" ", "   ", "\u{A0}", "\u{2003} ", "\u{202F}", "\u{3000}"],
  ["i", "I", "ı", "İ", "I\u{307}", "i\u{307}"],
  ["í", "Í", "i\u{301}", "ı\u{301}", "İ\u{301}"],
  ["ị", "Ị", "ı\u{323}", "İ\u{323}", "I\u{323}\u{307}"],
  ["z", "Z"],
  ["ż", "Ż", "z\u{307}"],
  ["e", "E"],
  ["ệ", "Ệ", "ê\u{323}", "e\u{323}\u{302}", "E\u{302}\u{323}"],
  ["ß", "ss", "SS", "ẞ"],
  ["σ", "ς", "Σ"],
  ["'", "’", "‘", "ʼ"],
  ["\""],
  ["-"],
  ["2"],
  ["²"],
  ["ב"],
]

const invisibles: List<Text> = [
  "", "\u{200B}", "\u{200D}", "\u{200F}", "\u{202E}", "\u{2066}", "\u{AD}", "\u{34F}", "\u{FEFF}",
  "\u{FE0F}", "\u{E0041}", "\u{7F}", "\u{FFF9}",
]

type Letter = Int where 0 <= it < 16

// How one letter is typed, and what's typed after each of its characters.
data Typing { way: u8, invisible: u8 }

fn typed_name(spelled: [Letter], typings: [Typing]) -> Text {
  var name = ""
  for at, letter in spelled {
    (ways, typing) = (letters[letter], typings[at])
    for char in ways[Int(typing.way) % ways.size].chars {
      name.add("{char}{invisibles[Int(typing.invisible) % invisibles.size]}")
    }
  }

  name
}

// The letters of each word.
fn words_of(spelled: [Letter]) -> List<List<Letter>> {
  var found: List<List<Letter>> = [[]]
  for letter in spelled {
    if letter == 0 { found.push([]) } else { found[found.size - 1].push(letter) }
  }

  found.filter(it => not it.is_empty())
}

// Whether a tick at one employer forbids a request about another.
fn is_held_by(ticked: Str, other: Str) -> Bool {
  var db = State {}
  for (id, employer) in [("ticked", ticked), ("other", other)] {
    db.positions.insert(id, rows.Position {
      check_id: "check",
      job: job(employer, "2020-01", "2020-12"),
    })
  }

  db.ticks.put(("check", "ticked"), Tick {})
  asked = Request {
    check_id: "check",
    position_id: "other",
    referee: contact("Gus"),
    asked_at: Moment.epoch(),
  }

  db.hold_against(asked) is not none
}

test "two names share a hold exactly when their words have the same letters, however typed" (
  spelled: [Letter; 6],
  typings: [[Typing; 9]; 2],
) {
  ticked: List<Letter> = [4] + spelled
  var others: List<List<Letter>> = [ticked, [0] + ticked + [0]]
  for at in 1..ticked.size {
    others.push(ticked[..at] + ticked[at + 1..])
    for letter in 0..letters.size { others.push(ticked[..at] + [letter] + ticked[at + 1..]) }
  }

  for other in others {
    (one, two) = (typed_name(ticked, typings[0]), typed_name(other, typings[1]))
    expect (one, two, is_held_by(one, two)) == (one, two, words_of(ticked) == words_of(other))
  }
}
