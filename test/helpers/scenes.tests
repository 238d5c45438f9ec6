// How the tests set up a check and play it. Inside `play`, begin with `opened`, `drafted` or
// `sent`, and go on with the Scene's methods. Write out a `Server.…` call only where those won't
// do, as for another caller, a screen that's behind, a race, or two positions that are alike.
import calls { Edit, Seen }
import test_tabs { BrowserTab }
import server/scenarios { TestClient }
import ../../share/ratings { Relationship }
import ../../share/words { Comment, JobTitle }
import ../../src/checks
import ../../src/history { Entry, History }
import ../../src/holds
import ../../src/leads { Leads }
import ../../src/names
import ../../src/overview { Summary }
import ../../src/references
import ../../src/reminders
import ../../src/report { Report }
import ../../src/requests
import ../../src/rows { Job }
import ../../src/suggestions
import ./samples { analyst, chef, contact, cook, giving, harbor, job, reference }
import ./users { invited, joined }

// Rita's check on Ann.
pub data Scene { rita: TestClient, ann: TestClient, id: Text }

// ## Where to begin

// Ann has joined, and has entered nothing.
pub fn opened() -> Scene {
  (rita, _) = invited("Rita", :recruiter)
  id = rita.send(Server.checks.open(contact("Ann"), "Head of Design"))
  Scene { rita, ann: joined("Ann"), id }
}

// She has entered these positions, and hasn't sent them.
pub fn drafted(jobs: [Job]) -> Scene {
  scene = opened()
  for job in jobs { scene.add(job) }
  scene
}

// She has sent them, and nobody has been asked.
pub fn sent(jobs: [Job]) -> Scene {
  scene = drafted(jobs)
  scene.send()
  scene
}

// Rita opens a second check on Ann, who sends these positions.
pub fn Scene.another(self, vacancy: JobTitle, jobs: [Job]) -> Scene {
  other = Scene { ..self, id: @rita.send(Server.checks.open(contact("Ann"), vacancy)) }
  for job in jobs { other.add(job) }
  other.send()
  other
}

// Ann has sent Analyst, Cook and Chef, and the first has two references. Bo, whom she suggested,
// covers 24 months as a boss. Cy, whom she didn't, covers 12 as a colleague, and they share 6.
pub fn referenced() -> Scene {
  scene = drafted([analyst, cook, chef])
  bo = scene.suggest(analyst, "Bo", relationship: :boss)
  scene.send()
  (to_bo, to_cy) = (scene.ask_suggested(analyst, bo), scene.ask(analyst, "Cy"))
  _ = joined("Bo").send(giving(to_bo, reference("2018-01", "2019-12", 5, relationship: :boss)))
  _ = joined("Cy").send(giving(to_cy, reference("2019-07", "2020-06", 4)))
  scene
}

// The figures that the tests expect of this one were worked out by hand.
//
//   Harbor Bank   Sep 2015 to Aug 2017   24 months   Eli declined, and Flo hasn't replied.
//   Northwind     Mar 2018 to Jun 2022   52 months   Bo covers 34 and Cy 18, of which they share 12.
//   Lumen Health  Apr 2022 to Dec 2026   57 months   Di covers 48, which include all of Gus's.
//
// The last two positions share 3 months, so she worked 130, and 40 + 48 are covered.
pub fn under_way() -> Scene {
  northwind = job("Northwind", "2018-03", "2022-06", title: "Product Designer")
  lumen = job("Lumen Health", "2022-04", "2026-12", title: "Design Lead")
  scene = sent([harbor, northwind, lumen])

  praise = "She rebuilt our checkout in a quarter, and brought the engineers with her."
  doubt = "Talented, but her handoffs came late, and we often had to guess."
  for (held, name, given) in [
    (northwind, "Bo", reference("2018-03", "2020-12", 5, relationship: :boss, comment: praise)),
    (northwind, "Cy", reference("2020-01", "2021-06", 2, comment: doubt)),
    (lumen, "Di", reference("2023-01", "2027-03", 4, relationship: :boss)),
    (lumen, "Gus", reference("2024-06", "2027-02", 5)),
  ] {
    request_id = scene.ask(held, name)
    _ = joined(name).send(giving(request_id, given))
  }

  to_eli = scene.ask(harbor, "Eli")
  joined("Eli").send(Server.references.decline(to_eli, "The bank doesn't allow it."))
  _ = scene.ask(harbor, "Flo")
  scene
}

// ## What Ann does
// Here and below, a position is named by its job, as that now stands in the history.

pub fn Scene.add(self, job: Job) { _ = @ann.send(Server.history.add(@id, job)) }

pub fn Scene.change(self, was: Job, now: Job) {
  _ = @ann.send(Server.history.update(@entry(was).id, Edit.of(was, now)))
}

pub fn Scene.remove(self, job: Job) { @ann.send(Server.history.remove(Seen.of(@entry(job)))) }

pub fn Scene.send(self) {
  @ann.send(Server.history.send(@id, Seen.of(@history().entries)))
}

// Returns the suggestion's id.
pub fn Scene.suggest(self, job: Job, name: Str, relationship: Relationship = :colleague) -> Text {
  @ann.send(Server.suggestions.add(@entry(job).id, contact(name), relationship))
}

pub fn Scene.unsuggest(self, id: Str) { @ann.send(Server.suggestions.remove(id)) }
pub fn Scene.tick(self, job: Job) { @ann.send(Server.holds.set_ticked(@entry(job).id, true)) }
pub fn Scene.untick(self, job: Job) { @ann.send(Server.holds.set_ticked(@entry(job).id, false)) }

pub fn Scene.have_nobody_else(self, job: Job) {
  @ann.send(Server.names.have_nobody_else(@entry(job).id))
}

pub fn Scene.remind_as_ann(self, request_id: Str) {
  @ann.send(Server.reminders.from_candidate(request_id))
}

// ## What Rita does

// She types them in. Returns the request's id.
pub fn Scene.ask(self, job: Job, name: Str) -> Text {
  @rita.send(Server.requests.ask(Seen.of(@entry(job)), contact(name)))
}

pub fn Scene.ask_suggested(self, job: Job, suggestion_id: Str) -> Text {
  @rita.send(Server.requests.ask_suggested(Seen.of(@entry(job)), suggestion_id))
}

pub fn Scene.remind_as_rita(self, request_id: Str) {
  @rita.send(Server.reminders.to_referee(request_id))
}

pub fn Scene.ask_for_names(self, job: Job) { @rita.send(Server.names.ask(@entry(job).id)) }
pub fn Scene.withdraw(self, request_id: Str) { @rita.send(Server.requests.withdraw(request_id)) }
pub fn Scene.send_back(self, note: Comment = "") { @rita.send(Server.checks.send_back(@id, note)) }
pub fn Scene.close(self) { @rita.send(Server.checks.set_closed(@id, true)) }
pub fn Scene.reopen(self) { @rita.send(Server.checks.set_closed(@id, false)) }
pub fn Scene.delete(self) { @rita.send(Server.checks.delete(@id)) }

// ## What they're sent

pub fn Scene.history(self) -> History { @ann.send(Server.history.get(@id)) }
pub fn Scene.report(self) -> Report { @rita.send(Server.report.get(@id)) }
pub fn Scene.open_history(self) -> BrowserTab { @ann.open_tab("/history/{@id}") }
pub fn Scene.open_report(self) -> BrowserTab { @rita.open_tab("/checks/{@id}") }

// Its row in Rita's list of checks.
pub fn Scene.summary(self) -> Summary {
  listed = @rita.send(Server.overview.get(@report().is_closed)).summaries
  listed.first_where(it => it.id == @id) else panic("not listed")
}

// A report's totals. The first four are in months.
pub data Figures {
  covered: Int,
  worked: Int,
  by_boss: Int = 0,
  independently: Int = 0,
  disputes: Int = 0,
  mismatches: Int = 0,
}

pub fn Scene.figures(self) -> Figures {
  found = @report()
  Figures {
    covered: found.coverage.covered,
    worked: found.coverage.worked,
    by_boss: found.covered_by_boss,
    independently: found.covered_independently,
    disputes: found.positions.sum(it => it.disputes.size),
    mismatches: found.positions.sum(it => it.mismatches.size),
  }
}

// Ann and Rita have to be sent the same each time.
pub fn Scene.leads(self, job: Job) -> Leads {
  found = @report().leads
  expect found == @history().leads
  copy found[@entry(job).id]
}

// The id of the one request that's been made to someone.
pub fn Scene.request_to(self, name: Str) -> Text {
  [referee] = @history().referees.filter(it => it.name == name) else panic("expected one")
  copy referee.id
}

// This never fails, so that a test can't take its failure for the refusal that it expects.
pub fn Scene.entry(self, job: Job) -> Entry {
  own = @history() catch refusal { panic("Ann can't read her history: {refusal.message}") }
  own.entries.first_where(it => it.job == job) else panic("not in the history")
}

// ## What's saved

// The table of each saved row that has any of these ids. This first waits out the day for which the
// server holds its answers to changes, since some of those are ids.
pub fn tables_with(ids: [Text]) -> List<Text> {
  scenarios.wait(25h)
  found = scenarios.stored_rows().filter(row => ids.any(id => "{row.key} {row.value}".contains(id)))
  found.map(row => row.table).sorted()
}
