// The scene that the tests of suggestions, holds and asking for names begin from.
import calls { Seen }
import server/scenarios { TestClient }
import ../share/months { dates }
import ../share/words { contact }
import ./account { joined }
import ./checks { opened }
import ./history { Entry, History, send_history }
import ./holds
import ./names
import ./references { giving, reference }
import ./report { Report }
import ./requests
import ./rows { Job }
import ./suggestions

// Rita's check on Ann, and her three positions, two of which have the same employer.
pub data Career {
  rita: TestClient,
  ann: TestClient,
  id: Text,
  acme: Entry,
  cook: Entry,
  chef: Entry,
}

// Ann hasn't sent them yet.
pub fn drafted_career() -> Career {
  (rita, ann, id) = opened()
  [acme, cook, chef] = [
    Job { employer: "Acme", title: "Analyst", dates: dates("2018-01", "2020-12") },
    Job { employer: "Cedar", title: "Cook", dates: dates("2021-01", "2022-12") },
    Job { employer: "CEDAR", title: "Chef", dates: dates("2023-01", "2023-12") },
  ].map(job => Entry { id: ann.send(Server.history.add(id, job)), job }) else never
  Career { rita, ann, id, acme, cook, chef }
}

pub fn sent_career() -> Career {
  career = drafted_career()
  career.send()
  career
}

// Acme has two references. Bo, whom Ann suggested, covers 24 months as a boss. Cy, whom she didn't,
// covers 12 as a colleague, and they share 6.
pub fn referenced_career() -> Career {
  career = drafted_career()
  bo = career.suggest(career.acme, "Bo", relationship: :boss)
  career.send()
  (to_bo, to_cy) = (career.ask_suggested(career.acme, bo), career.ask(career.acme, "Cy"))
  _ = joined("Bo").send(giving(to_bo, reference("2018-01", "2019-12", 5, relationship: :boss)))
  _ = joined("Cy").send(giving(to_cy, reference("2019-07", "2020-06", 4)))
  career
}

pub fn Career.send(self) { send_history(@ann, @id) }
pub fn Career.send_back(self) { @rita.send(Server.checks.send_back(@id, "")) }
pub fn Career.close(self) { @rita.send(Server.checks.set_closed(@id, true)) }
pub fn Career.report(self) -> Report { @rita.send(Server.report.get(@id)) }
pub fn Career.history(self) -> History { @ann.send(Server.history.get(@id)) }

// Returns the suggestion's id.
pub fn Career.suggest(
  self,
  entry: Entry,
  name: Str,
  relationship: Relationship = :colleague,
) -> Text {
  @ann.send(Server.suggestions.add(entry.id, contact(name), relationship))
}

// Rita types them in. Returns the request's id.
pub fn Career.ask(self, entry: Entry, name: Str) -> Text {
  @rita.send(Server.requests.ask(Seen.of(entry), contact(name)))
}

pub fn Career.ask_suggested(self, entry: Entry, suggestion_id: Str) -> Text {
  @rita.send(Server.requests.ask_suggested(Seen.of(entry), suggestion_id))
}

pub fn Career.tick(self, entry: Entry) { @ann.send(Server.holds.set_ticked(entry.id, true)) }
pub fn Career.untick(self, entry: Entry) { @ann.send(Server.holds.set_ticked(entry.id, false)) }

pub fn Career.ask_for_names(self, entry: Entry) { @rita.send(Server.names.ask(entry.id)) }

pub fn Career.have_nobody_else(self, entry: Entry) {
  @ann.send(Server.names.have_nobody_else(entry.id))
}

// Ann and Rita have to be sent the same each time.
pub fn Career.leads(self, entry: Entry) -> Leads {
  found = @report().leads
  expect found == @history().leads
  copy found[entry.id]
}

pub fn Career.suggested(self, entry: Entry) -> List<Text> {
  @leads(entry).suggestions.map(it => Text(it.person.name))
}

// The months covered, worked, covered by a boss and covered independently.
pub fn figures(found: Report) -> (Int, Int, Int, Int) {
  (
    found.coverage.covered,
    found.coverage.worked,
    found.covered_by_boss,
    found.covered_independently,
  )
}
