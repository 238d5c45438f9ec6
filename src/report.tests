import test_tabs { BrowserTab, css }
import server/scenarios
import ../test/helpers/samples { analyst, contact, designer, giving, job, reference }
import ../test/helpers/scenes { Scene, drafted, opened, sent, under_way }
import ../test/helpers/users { invited, joined, signed_in }
import ./checks
import ./inbox
import ./main { play }
import ./people

with scenarios

test "a report adds up a whole history" {
  play(() => {
    scene = under_way()
    report = scene.report()
    expect (report.coverage.covered, report.coverage.worked) == (88, 130)
    expect (report.covered_by_boss, report.answered, report.asked) == (82, 4, 6)
    expect report.positions.map(it => "{it.coverage.covered}/{it.coverage.worked}")
      == ["48/57", "40/52", "0/24"]
  })
}

test "only its recruiter gets a report, and only while they're a recruiter" {
  play(() => {
    ((rita, rita_id), admin) = (invited("Rita", :recruiter), signed_in("admin"))
    reading = Server.report.get(rita.send(Server.checks.open(contact("Ann"), "Recruiter")))
    for other in [copy admin, invited("Ann", :admin).0, invited("Rob", :recruiter).0] {
      expect other.send(reading) fails e and e.kind is :not_found
    }

    expect rita.send(reading).candidate.name == "Ann"
    admin.send(Server.people.set_role(rita_id, :member))
    expect rita.send(reading) fails e and e.message == "Only a recruiter can do that."
  })
}

// ## Through the page

// Whether a lane of the timeline has this bar, `start` months along and `size` months long.
fn has_bar(tab: BrowserTab, lane: Str, kind: Str, label: Str, start: Int, size: Int) -> Bool {
  style = tab.attribute(css("{lane} .bar.{kind}[aria-label*='{label}']"), "style") else ""
  style.contains("--start: {start};") and style.contains("--size: {size};")
}

test "the totals and the timeline match what was worked out by hand" with test_tabs {
  play(() => {
    scene = under_way()
    tab = scene.open_report()
    expect tab.texts(css(".stats dd")) == [
      "67%",
      "88 of 130 months, 82 by a boss, 88 independently",
      "42 months",
      "Longest: Sep 2015 – Aug 2017",
      "1",
      "Ratings two or more points apart",
      "4",
      "of 6 asked for",
    ]
    expect tab.texts(css(".share"))
      == ["88 of 130 months", "48 of 57 months", "40 of 52 months", "0 of 24 months"]
    expect tab.texts(css(".lane.referee small")) == [
      "Boss, rates 4", "Colleague, rates 5", "Boss, rates 5", "Colleague, rates 2", "Declined",
      "No reply yet",
    ]
    expect tab.texts(css(".score")) == ["4", "5", "5", "2"]

    // The axis has the 156 months from January 2015 to December 2027.
    years = tab.texts(css(".years span"))
    expect (years.size, years[0], years[12]) == (13, "2015", "2027")
    expect tab.attribute(css(".whole .track"), "style") == "--months: 156;"
    expect tab.count(css(".whole .bar")) == 7
    expect has_bar(tab, ".whole", "gap", "Sep 2015 – Aug 2017", 8, 24)
    expect has_bar(tab, ".whole", "between_positions", "Sep 2017 – Feb 2018", 32, 6)
    expect has_bar(tab, ".whole", "covered", "Mar 2018 – Dec 2019", 38, 22)
    expect has_bar(tab, ".whole", "disputed", "Jan 2020 – Dec 2020", 60, 12)
    expect has_bar(tab, ".whole", "covered", "Jan 2021 – Jun 2021", 72, 6)
    expect has_bar(tab, ".whole", "gap", "Jul 2021 – Dec 2022", 78, 18)
    expect has_bar(tab, ".whole", "covered", "Jan 2023 – Dec 2026", 96, 48)

    lumen = "[aria-label='Design Lead at Lumen Health']"
    expect has_bar(tab, lumen, "gap", "Apr 2022 – Dec 2022", 87, 9)
    expect has_bar(tab, lumen, "boss", "Di speaks for Jan 2023 – Dec 2026", 96, 48)
    expect has_bar(tab, lumen, "stated", "Di says Jan 2023 – Mar 2027", 96, 51)
  })
}

test "the timeline's key explains each kind of bar" with test_tabs {
  play(() => {
    scene = sent([designer])
    tab = scene.open_report()
    expect tab.texts(css(".legend li")) == [
      "Covered",
      "Covered, but referees disagree",
      "Nobody can speak for it",
      "Between positions",
      "A boss's months",
      "A colleague's months",
      "A referee's months outside the position",
    ]
    expect tab.count(css(".legend li:nth-child(5) .boss, .legend li:nth-child(6) .colleague")) == 2
  })
}

test "a referee who is out by decades covers nothing, and doesn't stretch the timeline"
    with test_tabs {
  play(() => {
    scene = sent([designer])
    to_bo = scene.ask(designer, "Bo")
    _ = joined("Bo").send(giving(to_bo, reference("1990-01", "1990-12", 5)))
    tab = scene.open_report()
    expect tab.texts(css(".years span")) == ["2019", "2020"]
    expect tab.is_visible("0%") and tab.is_visible("Off the chart: Jan 1990 – Dec 1990")
  })
}

test "a career of 37 years has a label on every third" with test_tabs {
  play(() => {
    scene = drafted([job("Acme", "1990-06", "2026-02")])
    years = scene.open_report().texts(css(".years span"))
    expect (years.size, years[0], years[1], years[12]) == (13, "1990", "1993", "2026")
  })
}

test "a check with no positions says why it has no timeline" with test_tabs {
  play(() => {
    scene = opened()
    tab = scene.open_report()
    expect tab.is_visible("There's no timeline, since Ann hasn't added any positions.")
  })
}

test "each position lists what to follow up, and what its referees said" with test_tabs {
  play(() => {
    scene = under_way()
    tab = scene.open_report()
    expect tab.texts(css(".findings li > *")) == [
      "Nobody can speak for 9 months",
      "Apr 2022 – Dec 2022",
      "Di's dates don't fit",
      "3 of their months are outside this position, and don't count.",
      "Bo and Cy sharply disagree",
      "They rate the work 5 and 2, and share Jan 2020 – Dec 2020.",
      "Nobody can speak for 1 year",
      "Jul 2021 – Jun 2022",
      "Nobody can speak for 2 years",
      "Sep 2015 – Aug 2017",
    ]
    expect tab.texts(css(".replies strong")) == ["Di", "Gus", "Bo", "Cy", "Eli", "Flo"]
    expect tab.texts(css(".replies .rating")) == ["Strong", "Outstanding", "Outstanding", "Weak"]
    times = tab.texts(css(".replies .row small"))
    expect times[0].starts_with("Answered Mar 1, 2027")
      and times[4].starts_with("Asked Mar 1, 2027")
    expect tab.texts(css(".replies .badge")) == ["Declined", "No reply yet"]
    expect tab.texts(css(".replies p"))[3] == "Colleague, Jan 2020 – Jun 2021 · 1 year 6 months"
    expect tab.texts(css(".replies blockquote")).map(it => Text(it.first_bytes(8)))
      == ["She rebu", "Talented", "The bank"]

    tab.click("Ask a referee about Northwind")
    expect tab.is_visible("Still to cover: Jul 2021 – Jun 2022")
  })
}

test "a boss who saw a promotion covers only the positions that he's asked about" with test_tabs {
  play(() => {
    manager = job("Acme", "2021-01", "2023-12", title: "Manager")
    scene = sent([analyst, manager])
    given = reference("2018-01", "2023-12", 4, relationship: :boss)
    (about_analyst, bo) = (scene.ask(analyst, "Bo"), joined("Bo"))
    _ = bo.send(giving(about_analyst, given))
    tab = scene.open_report()
    findings = css("section h2, .findings li:not(.uncovered) > span")
    outside = "36 of their months are outside this position, and don't count."
    expect tab.is_visible("36 of 72 months, 36 by a boss, 36 independently")
    expect tab.texts(findings) == ["Manager at Acme", "Analyst at Acme", outside]

    _ = bo.send(giving(scene.ask(manager, "Bo"), given))
    tab.reload()
    expect tab.is_visible("72 of 72 months, 72 by a boss, 72 independently")
    expect tab.texts(css(".stats > :last-child > *")) == ["References", "2", "of 2 asked for"]
    expect tab.texts(findings) == ["Manager at Acme", outside, "Analyst at Acme", outside]
  })
}

test "a recruiter asks and withdraws on the page, and sees an answer arrive" with test_tabs {
  play(() => {
    scene = sent([designer])
    tab = scene.open_report()
    for name in ["Bo", "Cy", "Ann"] {
      tab.click("Ask a referee about Acme")
      tab.type("Referee's name", name)
      tab.type("Referee's email", "{name}@example.com")
      tab.click("Ask")
    }

    expect tab.texts(css(".field-error")) == ["A candidate can't be their own referee."]
    tab.click("Cancel")
    tab.click("Withdraw the request to Cy")
    tab.click("Withdraw it")
    expect tab.texts(css(".replies strong")) == ["Bo"]

    request_id = scene.report().positions[0].referees[0].id
    _ = joined("Bo").send(giving(request_id, reference("2020-01", "2020-12", 4)))
    expect scenarios.becomes_true(5s, () => tab.is_visible("100%"))
    expect tab.texts(css(".findings li")) == ["Every month is covered"]
  })
}

test "a recruiter sends a history back, closes the check and deletes it" with test_tabs {
  play(() => {
    scene = sent([designer])
    _ = scene.ask(designer, "Bo")
    tab = scene.open_report()
    tab.click("More")
    expect not tab.is_visible("Delete check")
    tab.click("Send history back")
    tab.type("What should they correct?", "Add your first job.")
    tab.click("Send back")
    expect scene.history().status == :sent_back("Add your first job.")
    expect not tab.is_visible("Ask a referee about Acme")

    tab.click("Close check")
    expect tab.is_visible("Reopen check") and not tab.is_visible("Withdraw the request to Bo")
    tab.click("More")
    tab.click("Delete check")
    tab.click("Delete it")
    expect tab.is_visible("The check on Ann has been deleted.")
      and tab.texts(css("h1")) == ["Checks"]
  })
}

// Presses Tab until the focus gets to the first position, and returns the tooltips on the way.
fn tips_by_keyboard(tab: BrowserTab) -> List<Text> {
  var tips = List<Text>()
  tab.focus("More")
  for _ in 0..50 {
    tab.press("tab")
    if tab.is_focused("Ask a referee about Lumen Health") { break }
    tips += tab.texts(test_tabs.role(:tooltip))
  }

  tips
}

test "someone with no mouse can find out how long the candidate was between positions"
    with test_tabs {
  play(() => {
    scene = under_way()
    tab = scene.open_report()
    tip = "Between positions: Sep 2017 – Feb 2018 · 6 months"
    tab.hover(css(".whole .between_positions"))
    scenarios.wait(1s)
    expect tab.texts(test_tabs.role(:tooltip)) == [tip]
    tab.hover(css("h1"))
    scenarios.wait(1s)
    expect tips_by_keyboard(tab).has(tip)
  })
}

test "on every screen, whatever has a tooltip can take the focus" with test_tabs {
  play(() => {
    Scene { rita, ann, id } = under_way()
    bo = signed_in("Bo")
    for (person, path) in [
      (rita, "/checks"),
      (rita, "/checks/{id}"),
      (rita, "/account"),
      (ann, "/history/{id}"),
      (bo, "/inbox"),
      (bo, "/references/{bo.send(Server.inbox.list())[0].id}"),
      (signed_in("admin"), "/people"),
    ] {
      // A thumbnail is left out, since its row links to the same timeline at its full size.
      mouse_only = ":is([data-tip], [title]):not(a[href], button, [tabindex='0'], .thumbnail *)"
      expect (path, person.open_tab(path).count(css(mouse_only))) == (path, 0)
    }
  })
}
