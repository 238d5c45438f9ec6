import calls { Edit, Seen }
import test_tabs { css }
import server/scenarios
import ../share/months { dates }
import ../share/words { contact }
import ./account { joined }
import ./checks { opened }
import ./history { Entry, send_history }
import ./main { play }
import ./references { giving, reference }
import ./requests { Scene }
import ./rows { Job }

with scenarios

fn acme_until(end: Str) -> Job {
  Job { employer: "Acme", title: "Analyst", dates: dates("2018-01", end) }
}

fn acme() -> Job { acme_until("2021-12") }

fn birch() -> Job {
  Job { employer: "Birch", title: "Clerk", dates: dates("2022-01", "2022-06") }
}

fn add(scene: Scene, job: Job) { _ = scene.ann.send(Server.history.add(scene.id, job)) }

fn entry_of(scene: Scene, job: Job) -> Entry {
  entries = scene.ann.send(Server.history.get(scene.id)).entries
  entries.first_where(it => it.job == job) else panic("not in the history")
}

fn change(scene: Scene, was: Job, now: Job) {
  _ = scene.ann.send(Server.history.update(entry_of(scene, was).id, Edit.of(was, now)))
}

fn remove(scene: Scene, job: Job) {
  scene.ann.send(Server.history.remove(Seen.of(entry_of(scene, job))))
}

fn send(scene: Scene) { send_history(scene.ann, scene.id) }
fn send_back(scene: Scene) { scene.rita.send(Server.checks.send_back(scene.id, "")) }

fn close_and_delete(scene: Scene) {
  scene.rita.send(Server.checks.set_closed(scene.id, true))
  scene.rita.send(Server.checks.delete(scene.id))
}

// The table of each row that names the check. This waits out the day for which the server holds
// its answers, since the answer to opening a check is its id.
fn rows_of(scene: Scene) -> List<Text> {
  scenarios.wait(25h)
  found = scenarios.stored_rows().filter(row => "{row.key} {row.value}".contains(scene.id))
  found.map(row => row.table).sorted()
}

// Ann has entered Acme and Birch, and hasn't sent them.
fn drafted() -> Scene {
  (rita, ann, id) = opened()
  entry = Entry { id: ann.send(Server.history.add(id, acme())), job: acme() }
  scene = Scene { rita, ann, id, entry }
  add(scene, birch())
  scene
}

// She has sent them. Bo and Cy disagree about Acme from November 2020, and nobody covers the rest.
fn disputed() -> Scene {
  scene = drafted()
  send(scene)
  (to_bo, to_cy) = (scene.ask("Bo"), scene.ask("Cy"))
  _ = joined("Bo").send(giving(to_bo, reference("2018-01", "2020-12", 5)))
  _ = joined("Cy").send(giving(to_cy, reference("2020-11", "2020-12", 2)))
  scene
}

fn cut_out_bad_months(scene: Scene) {
  send_back(scene)
  change(scene, acme(), acme_until("2020-10"))
  remove(scene, birch())
  send(scene)
}

test "a deleted check leaves no row behind, and takes none of another's" {
  play(() => {
    scene = disputed()
    cut_out_bad_months(scene)
    send_back(scene)
    other = Scene { ..scene, id: scene.rita.send(Server.checks.open(contact("Ann"), "Cook")) }
    add(other, birch())
    send(other)
    send_back(other)
    expect rows_of(scene).count(table => table == "sendings") == 2

    close_and_delete(scene)
    expect rows_of(scene).is_empty()
    expect rows_of(other) == ["checks", "positions", "sendings"]
  })
}

// ## Through the page

test "a correction that wipes out a gap and a disagreement is in the report" with test_tabs {
  play(() => {
    scene = disputed()
    tab = scene.rita.open_tab("/checks/{scene.id}")
    expect tab.is_visible("36 of 54 months, 0 by a boss") and tab.count(css(".dispute")) == 1
    expect not tab.screen().contains("The history was changed")

    cut_out_bad_months(scene)
    tab.reload()
    expect tab.is_visible("34 of 34 months, 0 by a boss") and tab.count(css(".dispute")) == 0
    expect tab.screen().contains("The history was changed")
    expect tab.screen().contains("Analyst at Acme, Jan 2018 – Dec 2021")
    expect tab.screen().contains("Clerk at Birch, Jan 2022 – Jun 2022")
  })
}
