import test_tabs { BrowserTab, css }
import server/scenarios
import ../test/helpers/samples { analyst, contact, cook, designer, giving, job, reference }
import ../test/helpers/scenes { sent, under_way }
import ../test/helpers/users { invited, joined }
import ./checks
import ./main { play }
import ./references

with scenarios, test_tabs

fn stages(tab: BrowserTab) -> List<Text> {
  tab.reload()
  tab.texts(css("tbody .status"))
}

test "a recruiter opens a check, which no other recruiter is shown" {
  play(() => {
    ((rita, _), (rob, _)) = (invited("rita", :recruiter), invited("rob", :recruiter))
    tab = rita.open_tab("/")
    expect tab.is_visible("No open checks")
    tab.click("New check")
    tab.type("Candidate's name", "Ann")
    tab.type("Candidate's email", "ann@example.com")
    tab.type("Applying for", "Head of Design")
    tab.click("Open the check")
    expect tab.is_visible("Applying for Head of Design · ann@example.com")
    tab.click("Checks")
    expect tab.texts(css("tbody a")) == ["Ann"]
    expect rob.open_tab("/").is_visible("No open checks")
  })
}

test "the list has each check's figures, newest first" {
  play(() => {
    scene = under_way()
    _ = scene.rita.send(Server.checks.open(contact("Zed"), "Cook"))
    tab = scene.rita.open_tab("/checks")
    expect tab.texts(css("tbody a")) == ["Zed", "Ann"]
    expect stages(tab) == ["Awaiting history", "Awaiting replies"]
    expect tab.texts(css("tbody .number")) == ["67%"] and tab.count(css("tbody .bar")) == 7
    expect tab.is_visible("4 of 6") and tab.texts(css("tbody .badge")) == ["1"]
  })
}

test "a check goes from stage to stage, and then to the closed list" {
  play(() => {
    scene = sent([designer])
    tab = scene.rita.open_tab("/checks")
    expect stages(tab) == ["Needs referees"]
    request_id = scene.ask(designer, "Bo")
    expect stages(tab) == ["Awaiting replies"]
    joined("Bo").send(Server.references.decline(request_id, ""))
    expect stages(tab) == ["All have replied"]
    scene.close()
    expect stages(tab).is_empty()
    tab.click("Closed")
    expect stages(tab) == ["Closed"]
  })
}

test "the list says whose history was changed, even if that isn't sent and the check is closed" {
  play(() => {
    scene = sent([designer])
    _ = scene.rita.send(Server.checks.open(contact("Zed"), "Cook"))
    scene.send_back()
    tab = scene.rita.open_tab("/checks")
    expect not tab.is_visible("History changed")

    scene.add(job("Birch", "2021-01", "2021-12"))
    tab.reload()
    expect tab.texts(css("tbody :is(a, .badge)")) == ["Zed", "Ann", "History changed"]
    scene.close()
    tab.click("Closed")
    expect tab.texts(css("tbody :is(a, .badge)")) == ["Ann", "History changed"]
  })
}

test "the list agrees with a report that has marks, a disagreement, a correction and a hold" {
  play(() => {
    scene = sent([analyst, cook])
    to_bo = scene.ask_suggested(analyst, scene.suggest(analyst, "Bo"))
    to_cy = scene.ask(analyst, "Cy")
    _ = joined("Bo").send(giving(to_bo, reference("2018-01", "2019-12", 5, relationship: :boss)))
    _ = joined("Cy").send(giving(to_cy, reference("2019-07", "2020-06", 2)))
    scene.tick(cook)
    scene.send_back()
    scene.change(analyst, job("Acme", "2018-07", "2020-12", title: "Analyst"))
    scene.send()

    tab = scene.open_report()
    expect tab.is_visible("24 of 54 months, 18 by a boss, 12 independently")
    expect tab.texts(css(".findings li:not(.uncovered) > *")) == [
      "Bo and Cy sharply disagree",
      "They rate the work 5 and 2, and share Jul 2019 – Dec 2019.",
      "Bo's dates don't fit",
      "6 of their months are outside this position, and don't count.",
    ]
    expect tab.texts(css("#corrections :is(h3, dd)")) == [
      "Correction 1",
      "Analyst at Acme, Jan 2018 – Dec 2020",
      "Analyst at Acme, Jul 2018 – Dec 2020",
    ]
    expect tab.texts(css("section:has(> .hold) h2")) == ["Cook at Cedar"]

    tab.click("Checks")
    expect tab.texts(css("tbody :is(.badge, .status, .number)"))
      == ["History changed", "All have replied", "44%", "1"]
    expect tab.is_visible("2 of 2")
  })
}
