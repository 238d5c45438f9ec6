import test_tabs { BrowserTab, css, open_tab }
import server/scenarios { TestClient }
import ../share/ratings { Relationship }
import ../test/helpers/forms { join_by_form, sign_in_by_form, type_dates }
import ../test/helpers/samples { analyst, cook, designer, giving, reference }
import ../test/helpers/scenes { Figures, Scene, sent }
import ../test/helpers/users { invited, joined, signed_in }
import ./main { play }

with scenarios

fn reply_of(referee: TestClient, request_id: Str) -> Reply {
  referee.send(Server.references.get(request_id)).reply
}

test "a referee revises their reference, but not from a screen that's behind" {
  play(() => {
    (id, bo) = (sent([designer]).ask(designer, "Bo"), joined("Bo"))
    (first, second) = (reference("2020-01", "2020-06", 3), reference("2020-01", "2020-09", 4))
    expect reply_of(bo, id) is :waiting
    _ = bo.send(giving(id, first))
    expect bo.send(giving(id, second)) fails e and e.code == "changed_elsewhere"
    _ = bo.send(Server.references.give(id, Edit<Reference?>.of(first, second)))
    expect reply_of(bo, id).reference() == second
  })
}

test "a referee's dates may be outside the position, but not in the future" {
  play(() => {
    (id, bo) = (sent([designer]).ask(designer, "Bo"), joined("Bo"))
    expect bo.send(giving(id, reference("2020-01", "2027-04", 3))) fails e
      and e.message.contains("in the future")
    _ = bo.send(giving(id, reference("2025-01", "2027-03", 3)))
  })
}

test "someone who declined can still give a reference, but can't take one back" {
  play(() => {
    (id, bo, given) =
      (sent([designer]).ask(designer, "Bo"), joined("Bo"), reference("2020-01", "2020-06", 3))
    bo.send(Server.references.decline(id, "Company policy"))
    expect reply_of(bo, id) == :declined("Company policy")
    _ = bo.send(giving(id, given))
    expect bo.send(Server.references.decline(id, "")) fails e
      and e.message.contains("already given")
    expect bo.send(Server.references.give(id, Edit<Reference?>.of(given, none))) fails e
      and e.message == "Fill in the form first."
    expect reply_of(bo, id).reference() == given
  })
}

test "a recruiter can't withdraw a request that has had a reply" {
  play(() => {
    scene = sent([designer])
    (answered, declined) = (scene.ask(designer, "Bo"), scene.ask(designer, "Cy"))
    _ = joined("Bo").send(giving(answered, reference("2020-01", "2020-06", 1)))
    joined("Cy").send(Server.references.decline(declined, ""))
    for id in [answered, declined] {
      expect scene.withdraw(id) fails e and e.message.contains("has already replied")
    }
  })
}

test "nobody else can read or write a referee's reply as if it were theirs" {
  play(() => {
    scene = sent([designer])
    (id, _) = (scene.ask(designer, "Bo"), scene.ask(designer, "Cy"))
    for other in [scene.ann, scene.rita, joined("Cy")] {
      expect reply_of(other, id) fails e and e.kind is :not_found
      expect other.send(giving(id, reference("2020-01", "2020-06", 5))) fails e
        and e.kind is :not_found
      expect other.send(Server.references.decline(id, "")) fails e and e.kind is :not_found
    }
  })
}

test "a request is for its own address in any case, and for no address that's only like it" {
  play(() => {
    scene = sent([designer])
    (id, _, _) = (
      scene.ask(designer, "bolund"),
      scene.ask(designer, "bo.lund"),
      scene.ask(designer, "bolund+x"),
    )
    for other in [joined("bo.lund"), joined("bolund+x"), invited("b.olund").0] {
      expect reply_of(other, id) fails e and e.kind is :not_found
    }

    expect reply_of(joined("BoLund"), id) is :waiting
  })
}

// ## Through the page

test "a referee with no account follows their link, joins, and gives a reference" with test_tabs {
  play(() => {
    tab = open_tab("/references/{sent([designer]).ask(designer, "Bo")}")
    join_by_form(tab, "Bo")
    expect tab.is_visible("Rita is asking about their time as Designer at Acme.")
    expect not tab.screen().contains("2020")

    type_dates(tab, "March 2020", "April 2021")
    tab.click("Boss")
    tab.click("Send reference")
    expect tab.count(css(".field-error")) == 1
    tab.click("4 Strong")
    tab.type("Comments (optional)", "Calm under pressure.")
    tab.click("Send reference")
    expect tab.texts(css("dd")) == ["Mar 2020 – Apr 2021 · 1 year 2 months", "Boss", "Strong"]
    expect tab.count(css(".dots .filled")) == 4

    tab.click("Revise it")
    tab.click("2 Weak")
    tab.click("Send reference")
    expect tab.texts(css("dd")) == ["Mar 2020 – Apr 2021 · 1 year 2 months", "Boss", "Weak"]
    expect tab.is_visible("Calm under pressure.")
  })
}

test "a referee declines on the page, and is offered the form again" with test_tabs {
  play(() => {
    id = sent([designer]).ask(designer, "Bo")
    tab = joined("Bo").open_tab("/references/{id}")
    tab.click("I'd rather not")
    tab.type("Reason (optional)", "Company policy")
    tab.click("Decline")
    expect tab.is_visible("You declined to give a reference.") and tab.is_visible("Company policy")
    tab.click("Give one after all")
    expect tab.is_visible("Send reference")
  })
}

test "someone who opens a link in the wrong account is told so, and can switch" with test_tabs {
  play(() => {
    id = sent([designer]).ask(designer, "Bo")
    tab = invited("Cy").0.open_tab("/references/{id}")
    expect tab.is_visible("That request has been withdrawn, or is for another account.")
    tab.click("Use another account")
    join_by_form(tab, "Bo")
    expect tab.is_visible("A reference for Ann, Designer at Acme")
  })
}

test "a click that misses the dialog doesn't lose a referee's reason" with test_tabs {
  play(() => {
    id = sent([designer]).ask(designer, "Bo")
    tab = joined("Bo").open_tab("/references/{id}")
    tab.click("I'd rather not")
    tab.type("Reason (optional)", "Company policy")
    tab.point_at(css("dialog"), -20.0, -20.0)
    tab.pointer_down()
    tab.pointer_up()
    expect tab.is_visible("Reason (optional)")
      and tab.value("Reason (optional)") == "Company policy"
    expect tab.count(test_tabs.role(:dialog, "Decline to give a reference")) == 1

    tab.press("escape")
    expect not tab.is_visible("Reason (optional)") and tab.is_focused("I'd rather not")
  })
}

// ## The arrow keys

// Bo has been asked about Acme, and has opened his link. What keys do and what's kept of typing are
// up to the browser, so this measures the form, which moves the test to Chromium.
fn form_in_chromium() -> (Scene, BrowserTab) {
  scene = sent([analyst, cook])
  id = scene.ask(analyst, "Bo")
  tab = joined("Bo").open_tab("/references/{id}")
  _ = tab.bounding_box(css("form"))
  (scene, tab)
}

// Bo's reply, as Rita is sent it.
fn reported(scene: Scene) -> Reply {
  copy scene.report().positions.flat_map(it => it.referees)[0].reply
}

test "an arrow key stays within its question, in a first reference and in a revision"
    with test_tabs {
  play(() => {
    (scene, tab) = form_in_chromium()
    type_dates(tab, "January 2018", "December 2019")
    tab.click("Colleague")
    tab.click("5 Outstanding")
    tab.press("right")
    expect tab.is_checked("Colleague")
    tab.press("left")
    tab.click("Send reference")
    expect reported(scene).reference() == reference("2018-01", "2019-12", 5)
    expect scene.figures() == Figures { covered: 24, worked: 60, independently: 24 }

    tab.click("Revise it")
    tab.click("Colleague")
    tab.press("down")
    tab.click("Send reference")
    expect reported(scene).reference() == reference("2018-01", "2019-12", 5, relationship: :boss)
    expect scene.figures() == Figures { covered: 24, worked: 60, by_boss: 24, independently: 24 }
  })
}

// Each question's choices, as they're labeled.
const questions: List<List<Text>> = [
  ["Boss", "Colleague"],
  ["1 Poor", "2 Weak", "3 Adequate", "4 Strong", "5 Outstanding"],
]

test "any arrow on any choice moves that answer by one, and what's chosen is what's saved"
    with test_tabs {
  set_time_limit(5m)
  play(() => {
    (scene, tab) = form_in_chromium()
    type_dates(tab, "January 2018", "December 2019")
    var chosen = [0, 2]
    for question, choices in questions { tab.click(choices[chosen[question]]) }
    for question, choices in questions {
      for start, choice in choices {
        for (key, step) in [("left", -1), ("up", -1), ("right", 1), ("down", 1)] {
          tab.click(choice)
          tab.press(key)
          chosen[question] = (start + step).floor_mod(choices.size)
          expect tab.texts(css("label:has(input:checked)"))
            == [questions[0][chosen[0]], questions[1][chosen[1]]]

          tab.click("Send reference")
          expect reported(scene).reference() == reference(
            "2018-01",
            "2019-12",
            chosen[1] + 1,
            relationship: Relationship.all[chosen[0]],
          )
          tab.click("Revise it")
        }
      }
    }
  })
}

// ## An unsent reference

fn fill_in(tab: BrowserTab) {
  type_dates(tab, "January 2018", "December 2019")
  tab.click("Boss")
  tab.click("5 Outstanding")
  tab.type("Comments (optional)", "Calm under pressure.")
}

fn form_of(tab: BrowserTab) -> List<Text> {
  fields = ["First month", "First year", "Last month", "Last year", "Comments (optional)"]
  fields.map(it => tab.value(it)) + tab.texts(css("label:has(input:checked)"))
}

type Leaving = reload | inbox_and_back | inbox_and_link | close_tab

// Returns the tab that Bo is then in.
fn leave_and_return(tab: BrowserTab, how: Leaving) -> BrowserTab {
  link = tab.address()
  match how {
    :reload => tab.reload()
    :inbox_and_back => {
      tab.click(css("nav a[href='/inbox']"))
      tab.back()
    }
    :inbox_and_link => {
      tab.click(css("nav a[href='/inbox']"))
      tab.click("A reference for Ann, Analyst at Acme")
    }
    :close_tab => {
      tab.close()
      return open_tab(link, browser: "Bo")
    }
  }

  tab
}

test "an unsent reference comes back whole, and the recruiter has none of it until it's sent"
    with test_tabs {
  set_time_limit(5m)
  how = each(Leaving.all)
  play(() => {
    (scene, first) = form_in_chromium()
    fill_in(first)
    tab = leave_and_return(first, how)
    expect form_of(tab)
      == ["1", "2018", "12", "2019", "Calm under pressure.", "Boss", "5 Outstanding"]
    expect not tab.screen().contains("This page has changed")
    expect scene.open_report().texts(css(".replies .badge")) == ["No reply yet"]

    tab.click("Send reference")
    expect reported(scene).reference()
      == reference("2018-01", "2019-12", 5, relationship: :boss, comment: "Calm under pressure.")
  })
}

test "someone who signs in after a referee has signed out finds none of their unsent reference"
    with test_tabs {
  play(() => {
    (_, tab) = form_in_chromium()
    link = tab.address()
    fill_in(tab)
    scenarios.wait(5s)
    tab.click("Sign out")
    sign_in_by_form(tab, "Ann", "a-password")
    expect tab.is_visible("Your work history, for Head of Design") and not shows_typing(tab)
    tab.visit(link)
    expect tab.is_visible("Use another account") and not shows_typing(tab)

    // It's gone from the device, and not just hidden from her.
    tab.click("Use another account")
    sign_in_by_form(tab, "Bo", "a-password")
    tab.visit(link)
    expect form_of(tab) == ["", "", "", "", ""] and not shows_typing(tab)
  })
}

fn shows_typing(tab: BrowserTab) -> Bool { tab.screen().contains("Calm under pressure.") }

// What Bo had replied before he began on the form.
type Earlier = no_reply | given | declined

// Bo has the form open.
fn form_after(earlier: Earlier) -> (Scene, BrowserTab) {
  (scene, tab) = form_in_chromium()
  match earlier {
    :no_reply => {}
    :given => {
      type_dates(tab, "March 2015", "April 2016")
      for target in ["Colleague", "2 Weak", "Send reference", "Revise it"] { tab.click(target) }
    }
    :declined => for target in ["I'd rather not", "Decline", "Give one after all"] {
      tab.click(target)
    }
  }

  (scene, tab)
}

test "a form comes back as it was left, however it was opened, filled in and left" with test_tabs {
  set_time_limit(5m)
  earlier = each(Earlier.all)
  play(() => {
    (scene, first) = form_after(earlier)
    var tab = first
    before = reported(scene)
    for step in 0..4 {
      match step {
        0 => tab.click("4 Strong")
        1 => fill_in(tab)
        2 => tab.click("We still work together")
        else => tab.type("First year", "201")
      }

      left = (form_of(tab), tab.texts(css("form footer button")))
      for how in Leaving.all {
        tab = leave_and_return(tab, how)
        expect (form_of(tab), tab.texts(css("form footer button"))) == left
        expect not tab.screen().contains("This page has changed")
      }
    }

    expect reported(scene) == before
  })
}

test "what's been sent, canceled or declined doesn't come back" with test_tabs {
  set_time_limit(5m)
  (earlier, clicks): (Earlier, List<Text>) = each(
    (Earlier.no_reply, ["Send reference"]),
    (Earlier.no_reply, ["I'd rather not", "Decline"]),
    (Earlier.given, ["Cancel"]),
    (Earlier.declined, ["Cancel"]),
  )
  play(() => {
    var tab = form_after(earlier).1
    fill_in(tab)
    tab.reload()
    for target in clicks { tab.click(target) }
    left = tab.screen()
    expect shows_typing(tab) == (clicks == ["Send reference"])
    for how in Leaving.all {
      tab = leave_and_return(tab, how)
      expect tab.screen() == left and tab.count(css("form")) == 0
    }
  })
}

test "an unsent reference can still be read if its check is closed or its request withdrawn"
    with test_tabs {
  is_withdrawn = each(false, true)
  play(() => {
    (scene, tab) = form_in_chromium()
    fill_in(tab)
    if is_withdrawn { scene.withdraw(scene.request_to("Bo")) } else { scene.close() }

    tab.reload()
    expect tab.count(css("form")) == 0 and shows_typing(tab)
    tab.click("Discard")
    expect not shows_typing(tab)
  })
}

test "an unsent reference doesn't replace one that was sent from another device" with test_tabs {
  play(() => {
    (scene, tab) = form_in_chromium()
    fill_in(tab)
    sent = reference("2018-06", "2019-06", 2, comment: "On reflection, no.")
    _ = signed_in("Bo").send(giving(scene.request_to("Bo"), sent))
    tab.reload()
    tab.click("Send reference")
    expect reported(scene).reference() == sent
  })
}

test "each request keeps its own unsent reference" with test_tabs {
  play(() => {
    (scene, tab) = form_in_chromium()
    _ = scene.ask(cook, "Bo")
    fill_in(tab)
    about_acme = form_of(tab)
    tab.click(css("nav a[href='/inbox']"))
    tab.click("A reference for Ann, Cook at Cedar")
    expect form_of(tab) == ["", "", "", "", ""] and not shows_typing(tab)
    for target in ["1 Poor", "I'd rather not", "Decline"] { tab.click(target) }
    tab.click(css("nav a[href='/inbox']"))
    tab.click("A reference for Ann, Analyst at Acme")
    expect form_of(tab) == about_acme
  })
}
