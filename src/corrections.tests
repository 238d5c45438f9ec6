import calls { Edit, Seen }
import test_tabs { BrowserTab, css }
import server/scenarios
import ../test/helpers/old_data { before_corrections, before_spellings, old_check, restart_on }
import ../test/helpers/samples { designer, giving, job, reference }
import ../test/helpers/scenes { Figures, Scene, drafted, sent, tables_with }
import ../test/helpers/users { joined, signed_in }
import ./history { Entry }
import ./inbox
import ./main { play }
import ./references
import ./rows { Job }

with scenarios

const acme = job("Acme", "2018-01", "2021-12", title: "Analyst")
const shorter_acme = job("Acme", "2018-01", "2020-10", title: "Analyst")
const birch = job("Birch", "2022-01", "2022-06", title: "Clerk")
const cedar = job("Cedar", "2023-01", "2023-12", title: "Cook")

// Bo and Cy disagree about Acme from November 2020, and nobody covers 2021 or Birch.
fn disputed() -> Scene {
  scene = sent([acme, birch])
  (to_bo, to_cy) = (scene.ask(acme, "Bo"), scene.ask(acme, "Cy"))
  _ = joined("Bo").send(giving(to_bo, reference("2018-01", "2020-12", 5)))
  _ = joined("Cy").send(giving(to_cy, reference("2020-11", "2020-12", 2)))
  scene
}

fn cut_out_bad_months(scene: Scene) {
  scene.send_back()
  scene.change(acme, shorter_acme)
  scene.remove(birch)
  scene.send()
}

// The list of checks has to agree with the report each time.
fn corrections_in(scene: Scene) -> List<Correction> {
  found = scene.report()
  expect scene.summary().is_history_changed == not found.corrections.is_empty()
  found.corrections
}

fn correction(
  changed: [(Job, Job)] = [],
  removed: [Job] = [],
  added: [Job] = [],
  is_sent: Bool = true,
) -> Correction {
  Correction {
    changed: changed.map(((before, after)) => Changed { before, after }),
    removed,
    added,
    is_sent,
  }
}

test "corrections are listed oldest first, and the figures go by the present history" {
  play(() => {
    scene = disputed()
    to_referees = shown_to_referees()
    expect scene.figures() == Figures { covered: 36, worked: 54, independently: 36, disputes: 1 }
    expect corrections_in(scene).is_empty()

    cut_out_bad_months(scene)
    first = correction(changed: [(acme, shorter_acme)], removed: [birch])
    expect scene.figures() == Figures { covered: 34, worked: 34, independently: 34 }
    expect corrections_in(scene) == [first]
    expect shown_to_referees() == to_referees

    scene.send_back()
    expect corrections_in(scene) == [first]
    scene.change(shorter_acme, acme)
    scene.add(cedar)
    second = correction(changed: [(shorter_acme, acme)], added: [cedar])
    expect scene.figures() == Figures { covered: 36, worked: 60, independently: 36, disputes: 1 }
    expect corrections_in(scene) == [first, Correction { ..second, is_sent: false }]

    scene.send()
    expect corrections_in(scene) == [first, second]
    expect shown_to_referees() == to_referees

    scenarios.kill()
    scenarios.start([])
    expect corrections_in(scene) == [first, second]
  })
}

fn shown_to_referees() -> List<Text> {
  ["Bo", "Cy"].map(name => {
    referee = signed_in(name)
    [asked] = referee.send(Server.inbox.list()) else panic("expected one")
    referee.post_call(Server.inbox.list()).body
      + referee.post_call(Server.references.get(asked.id)).body
  })
}

test "an edit isn't a correction if it's before the first sending, or is undone before the next"
    with test_tabs {
  play(() => {
    scene = drafted([acme, birch])
    scene.remove(birch)
    expect corrections_in(scene).is_empty()
    scene.send()
    scene.send_back()
    retitled = Job { ..acme, title: "Director" }
    scene.change(acme, retitled)
    expect corrections_in(scene) == [correction(changed: [(acme, retitled)], is_sent: false)]
    scene.change(retitled, acme)
    scene.add(cedar)
    scene.remove(cedar)
    scene.send()
    expect corrections_in(scene).is_empty()
    expect not scene.open_report().screen().contains("was changed")
  })
}

test "entering a position again undoes its removal, but only once" {
  play(() => {
    scene = disputed()
    scene.send_back()
    scene.remove(birch)
    scene.add(birch)
    expect corrections_in(scene).is_empty()
    scene.add(birch)
    scene.send()
    expect corrections_in(scene) == [correction(added: [birch])]
  })
}

test "a copy of a position doesn't hide a change to the one that has the references" {
  play(() => {
    scene = disputed()
    scene.send_back()
    scene.change(acme, shorter_acme)
    scene.add(acme)
    scene.send()
    expect corrections_in(scene) == [correction(changed: [(acme, shorter_acme)], added: [acme])]
  })
}

test "a deleted check leaves no row behind, and takes none of another's" {
  play(() => {
    scene = disputed()
    cut_out_bad_months(scene)
    scene.send_back()
    other = scene.another("Cook", [birch])
    other.send_back()
    expect tables_with([scene.id]).count(table => table == "sendings") == 2

    scene.close()
    scene.delete()
    expect tables_with([scene.id]).is_empty()
    expect tables_with([other.id]) == ["checks", "positions", "sendings"]
  })
}

test "in older data, a sent history is a first sending, and one that's sent back has had none" {
  play(() => {
    restart_on(before_corrections)
    (was_sent, was_sent_back) = (old_check(), old_check(vacancy: "Cook"))
    expect corrections_in(was_sent).is_empty() and corrections_in(was_sent_back).is_empty()
    expect was_sent.figures() == Figures { covered: 6, worked: 12 }

    was_sent.send_back()
    (before, after) = (designer, job("Acme", "2020-01", "2020-06"))
    for scene in [was_sent, was_sent_back] { scene.change(before, after) }
    expect corrections_in(was_sent_back).is_empty()
    for scene in [was_sent, was_sent_back] { scene.send() }
    expect corrections_in(was_sent) == [correction(changed: [(before, after)])]
    expect corrections_in(was_sent_back).is_empty()

    was_sent_back.send_back()
    was_sent_back.change(after, before)
    was_sent_back.send()
    expect corrections_in(was_sent_back) == [correction(changed: [(after, before)])]

    was_sent.close()
    was_sent.delete()
    expect tables_with([was_sent.id]).is_empty() and scenarios.stored_rows("references").is_empty()
    expect signed_in("Eve").send(Server.inbox.list()).is_empty()
  })
}

// ## Against a plain model
// The model works out a correction as each history is sent, which the server doesn't.

// With so few jobs, edits are often undone, and a history often has the same job twice.
type Pick = Int where 0 <= it < 3
type Move = add(job: Pick) | change(position: Pick, job: Pick) | remove(position: Pick)
type Round = List<Move> where it.size <= 5
type Rounds = List<Round> where it.size <= 5

fn job_of(pick: Pick) -> Job { copy [acme, shorter_acme, birch][pick] }

fn make_move(scene: Scene, edit held: List<Entry>, move: Move) {
  match move {
    :add(pick) => {
      job = job_of(pick)
      held.push(Entry { id: scene.ann.send(Server.history.add(scene.id, job)), job })
    }
    _ if held.is_empty() => {}
    :change(position, pick) => {
      edit entry = held[position % held.size]
      _ = scene.ann.send(Server.history.update(entry.id, Edit.of(entry.job, job_of(pick))))
      entry.job = job_of(pick)
    }
    :remove(position) =>
      scene.ann.send(Server.history.remove(Seen.of(held.remove(position % held.size))))
  }
}

// Returns one correction, or none if the two are the same.
fn plain_difference(was: [Entry], now: [Entry], is_sent: Bool) -> List<Correction> {
  var found = correction(is_sent: is_sent)
  found.removed = was.filter(entry => now.all(it => it.id != entry.id)).map(it => it.job)
  for entry in now {
    if was.first_where(it => it.id == entry.id) is some(earlier) {
      if earlier != entry {
        found.changed.push(Changed { before: earlier.job, after: entry.job })
      }
    } else if found.removed.find(entry.job) is some(at) {
      _ = found.removed.remove(at)
    } else {
      found.added.push(entry.job)
    }
  }

  if found == correction(is_sent: is_sent) { [] } else { [found] }
}

test "a report lists the corrections that a plain model does" (rounds: Rounds) {
  set_time_limit(5m)
  play(() => {
    scene = drafted([acme, birch])
    var held: List<Entry> = [scene.entry(acme), scene.entry(birch)]
    var last_sent = List<Entry>(), listed = List<Correction>()
    for number, moves in rounds {
      for move in moves {
        make_move(scene, edit held, move)
        unsent = if number > 0 { plain_difference(last_sent, held, false) } else { [] }
        expect corrections_in(scene) == listed + unsent
      }

      if held.is_empty() { make_move(scene, edit held, :add(0)) }
      scene.send()
      if number > 0 { listed += plain_difference(last_sent, held, true) }
      last_sent = copy held
      expect corrections_in(scene) == listed
      scene.send_back()
      expect corrections_in(scene) == listed
    }
  })
}

// ## Through the page

test "a correction that wipes out a gap and a disagreement is in the report" with test_tabs {
  play(() => {
    scene = disputed()
    tab = scene.open_report()
    expect tab.is_visible("36 of 54 months, 0 by a boss, 36 independently")
      and tab.count(css(".dispute")) == 1
    expect not tab.screen().contains("The history was changed")

    cut_out_bad_months(scene)
    tab.reload()
    expect tab.is_visible("34 of 34 months, 0 by a boss, 34 independently")
      and tab.count(css(".dispute")) == 0
    expect tab.screen().contains("The history was changed")
    expect tab.screen().contains("Analyst at Acme, Jan 2018 – Dec 2021")
    expect tab.screen().contains("Clerk at Birch, Jan 2022 – Jun 2022")
  })
}

fn corrections_on(tab: BrowserTab) -> Text {
  tab.texts(css("#corrections :is(h3, dt, dd)")).join(" ")
}

test "the page lists each correction, and follows the changes that aren't sent yet" with test_tabs {
  play(() => {
    scene = disputed()
    cut_out_bad_months(scene)
    tab = scene.open_report()
    first = "Correction 1 Changed from Analyst at Acme, Jan 2018 – Dec 2021"
      + " into Analyst at Acme, Jan 2018 – Oct 2020 Removed Clerk at Birch, Jan 2022 – Jun 2022"
    expect corrections_on(tab) == first and tab.is_visible("Every month is covered")
    expect tab.texts(css("main > header + .changed"))
      == ["The history was changed after it was sent. See 1 correction"]

    scene.send_back()
    scene.change(shorter_acme, acme)
    scene.add(cedar)
    second = "Changed from Analyst at Acme, Jan 2018 – Oct 2020"
      + " into Analyst at Acme, Jan 2018 – Dec 2021 Added Cook at Cedar, Jan 2023 – Dec 2023"
    expect scenarios.becomes_true(
      5s,
      () => tab.is_visible("36 of 60 months, 0 by a boss, 36 independently"),
    )
    expect corrections_on(tab) == "{first} Not yet sent {second}"
    expect tab.is_visible("See 1 correction, and changes not yet sent")

    scene.send()
    expect scenarios.becomes_true(5s, () => tab.is_visible("See 2 corrections"))
    expect corrections_on(tab) == "{first} Correction 2 {second}"
  })
}

test "what was sent stays on the page, even if it's all removed and the check is closed"
    with test_tabs {
  play(() => {
    scene = sent([acme, birch])
    scene.send_back()
    for job in [acme, birch] { scene.remove(job) }
    if each(false, true) { scene.close() }
    tab = scene.open_report()
    expect tab.texts(css(".changed"))
      == ["The history was changed after it was sent. See the changes not yet sent"]
    expect tab.is_visible("There's no timeline, since Ann has removed every position.")
    expect corrections_on(tab)
      == "Not yet sent Removed Analyst at Acme, Jan 2018 – Dec 2021"
        + " Removed Clerk at Birch, Jan 2022 – Jun 2022"
  })
}

// How far from the left each line's dates are drawn.
fn places_of_dates(tab: BrowserTab) -> List<F64> {
  tab.bounding_boxes(css("#corrections dd span")).map(it => it.x.round())
}

test "in older data, U+202E in an employer or a title doesn't turn a correction's dates round"
    with test_tabs {
  play(() => {
    restart_on(before_spellings)
    scene = old_check(vacancy: "Chef")
    tab = scene.open_report()
    expect tab.texts(css("#corrections dd span")).join(", ")
      == List.filled(3, "Jan 2012 – Dec 2016, Jan 2010 – Dec 2016").join(", ")

    // Dates that are turned round come before their comma, so they start further left than these.
    was = job("Cedar", "2012-01", "2016-12", title: "Cook")
    plain = scene.another("Baker", [was])
    plain.send_back()
    plain.change(was, job("Cedar", "2010-01", "2016-12", title: "Cook"))
    places = places_of_dates(plain.open_report())
    expect places_of_dates(tab)[..4] == places + places
  })
}
