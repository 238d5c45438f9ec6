import calls { Seen }
import server/scenarios
import ../share/months { dates }
import ../share/words { contact }
import ./account { joined }
import ./checks { opened }
import ./history { send_history }
import ./main { play }
import ./people { invited }
import ./references { giving, reference }
import ./requests { Scene }
import ./rows { Job }

with scenarios

// Ann's check, well under way. The figures that the tests expect were worked out from this.
//
//   Harbor Bank   Sep 2015 to Aug 2017   24 months   Eli declined, and Flo hasn't replied.
//   Northwind     Mar 2018 to Jun 2022   52 months   Bo covers 34 and Cy 18, of which they share 12.
//   Lumen Health  Apr 2022 to Dec 2026   57 months   Di covers 48, which include all of Gus's.
//
// The last two positions share 3 months, so she worked 130, and 40 + 48 are covered.
pub fn under_way() -> Scene {
  (rita, ann, id) = opened()
  [harbor, northwind, lumen] = [
    Job { employer: "Harbor Bank", title: "Junior Designer", dates: dates("2015-09", "2017-08") },
    Job { employer: "Northwind", title: "Product Designer", dates: dates("2018-03", "2022-06") },
    Job { employer: "Lumen Health", title: "Design Lead", dates: dates("2022-04", "2026-12") },
  ].map(job => Entry { id: ann.send(Server.history.add(id, job)), job }) else never
  send_history(ann, id)

  praise = "She rebuilt our checkout in a quarter, and brought the engineers with her."
  doubt = "Talented, but her handoffs came late, and we often had to guess."
  for (entry, name, given) in [
    (northwind, "Bo", reference("2018-03", "2020-12", 5, relationship: :boss, comment: praise)),
    (northwind, "Cy", reference("2020-01", "2021-06", 2, comment: doubt)),
    (lumen, "Di", reference("2023-01", "2027-03", 4, relationship: :boss)),
    (lumen, "Gus", reference("2024-06", "2027-02", 5)),
  ] {
    request_id = rita.send(Server.requests.ask(Seen.of(entry), contact(name)))
    _ = joined(name).send(giving(request_id, given))
  }

  scene = Scene { rita, ann, id, entry: harbor }
  joined("Eli").send(Server.references.decline(scene.ask("Eli"), "The bank doesn't allow it."))
  _ = scene.ask("Flo")
  scene
}

test "a report adds up a whole history" {
  play(() => {
    scene = under_way()
    report = scene.rita.send(Server.report.get(scene.id))
    expect (report.coverage.covered, report.coverage.worked) == (88, 130)
    expect (report.covered_by_boss, report.answered, report.asked) == (82, 4, 6)
    expect report.positions.map(it => "{it.coverage.covered}/{it.coverage.worked}")
      == ["48/57", "40/52", "0/24"]
  })
}

test "only its recruiter gets a report, and only while they're a recruiter" {
  play(() => {
    ((rita, rita_id), admin) = (invited("Rita", :recruiter), account.signed_in("admin"))
    reading = Server.report.get(rita.send(Server.checks.open(contact("Ann"), "Recruiter")))
    for other in [copy admin, invited("Ann", :admin).0, invited("Rob", :recruiter).0] {
      expect other.send(reading) fails e and e.kind is :not_found
    }

    expect rita.send(reading).candidate.name == "Ann"
    admin.send(Server.people.set_role(rita_id, :member))
    expect rita.send(reading) fails e and e.message == "Only a recruiter can do that."
  })
}
