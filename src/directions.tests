// Plays a whole check in which every name, employer and title could turn the text around it, and
// reads each screen, dialog, refusal and email. A new place that shows one belongs here.
import calls { Edit, Seen }
import test_tabs { BrowserTab, css }
import server/scenarios { checkpoint, wait }
import ../share/words { Contact, keeps_its_order }
import ../test/helpers/emails { is_about_account }
import ../test/helpers/samples { analyst, chef, contact, cook, giving, job, reference }
import ../test/helpers/scenes { Scene, drafted, sent }
import ../test/helpers/users { invited, joined, signed_in }
import ./account
import ./checks
import ./main { play }
import ./reminders
import ./requests
import ./rows { Job }
import ./suggestions

with scenarios, test_tabs

// This ends any isolate that it's in before it turns the text. Its avatar shows only the Ж.
// share/words.tests draws other such names.
const typed = "Жבع\u{2069}\u{202E}"

fn check(text: Str) {
  expect (text, text.contains("Ж"), keeps_its_order(text)) == (text, true, true)
}

fn read(tab: BrowserTab) {
  wait(2s)
  check("{tab.title()} {tab.texts(css("body"))[0]}")
}

fn labeled(start: Str) -> Text { css("button[aria-label^='{start}']") }

// Reads the dialog that a button opens.
fn read_dialog(tab: BrowserTab, button: Str) {
  tab.click(button)
  expect tab.count(css("dialog")) == 1
  read(tab)
  tab.press("escape")
}

// Reads the toast that a button brings.
fn read_toast(tab: BrowserTab, button: Str, start: Str) {
  tab.click(button)
  expect tab.screen().contains(start)
  read(tab)
}

fn read_refusal<T>(call: fn() -> T fails calls.CallError) {
  _ = call() catch refusal { return check(refusal.message) }
  panic("it was accepted")
}

fn read_afresh(tabs: [BrowserTab]) {
  for tab in tabs {
    tab.reload()
    read(tab)
  }
}

test "no name, employer or title turns the words around it, wherever it's shown" {
  set_time_limit(5m)
  play(() => {
    [to_ann, to_bo, to_cy, to_di, to_eli] =
      ["Ann", "Bo", "Cy", "Di", "Eli"].map(it => Contact { ..contact(it), name: typed }) else never
    (rita, _) = invited("Rita", :recruiter)
    _ = rita.send(Server.account.rename(Edit.of("Rita", typed)))
    since = checkpoint()
    id = rita.send(Server.checks.open(to_ann, typed))
    ann = joined("Ann")
    scene = Scene { rita, ann, id }
    (report, own) = (scene.open_report(), scene.open_history())
    read_afresh([report, own, ann.open_tab("/inbox"), signed_in("admin").open_tab("/people")])
    read_toast(report, css(".alert button"), "We're emailing")
    read_refusal(() => rita.send(Server.reminders.to_candidate(id)))
    read_refusal(() => scene.send_back())

    // The history is written and sent.
    held = job(typed, "2018-01", "2020-12", title: typed)
    scene.add(held)
    entry = scene.entry(held)
    read_refusal(() => scene.ask_for_names(held))
    own.reload()
    for button in [labeled("Remove"), labeled("Suggest"), css(".row > .primary")] {
      read_dialog(own, button)
    }

    scene.send()
    read_refusal(() => rita.send(Server.reminders.to_candidate(id)))

    // Referees are found.
    report.reload()
    read_dialog(report, labeled("Ask a referee"))
    read_toast(report, labeled("Ask for names"), "We're emailing")
    read_afresh([own])
    scene.have_nobody_else(held)
    read_afresh([report, own])
    suggestion = ann.send(Server.suggestions.add(entry.id, to_di, :boss))
    _ = ann.send(Server.suggestions.add(entry.id, to_eli, :boss))
    [bo_id, cy_id, di_id] =
      [to_bo, to_cy, to_di].map(it => rita.send(Server.requests.ask(Seen.of(entry), it))) else never
    read_refusal(() => scene.unsuggest(suggestion))

    // Two of them disagree, and Bo's dates don't fit. Di is reminded.
    bo = joined("Bo")
    form = bo.open_tab("/references/{bo_id}")
    read_dialog(form, "I'd rather not")
    _ = bo.send(giving(bo_id, reference("2017-01", "2019-12", 5)))
    _ = joined("Cy").send(giving(cy_id, reference("2019-01", "2019-12", 2)))
    read_afresh([report, own, form, bo.open_tab("/inbox")])
    for bar in [".bar.stated", ".bar.counted[aria-label*='2018']"] {
      check(report.attribute(css(bar), "data-tip") else "")
    }

    read_dialog(report, labeled("Withdraw"))
    read_toast(report, labeled("Remind"), "We're emailing")
    read_toast(own, labeled("Remind"), "You've reminded")
    for request_id in [bo_id, di_id] {
      read_refusal(() => scene.remind_as_rita(request_id))
      read_refusal(() => scene.remind_as_ann(request_id))
    }

    read_refusal(() => scene.withdraw(bo_id))

    // The history is corrected, and put on hold.
    report.click("More")
    read_dialog(report, "Send history back")
    scene.send_back()
    own.reload()
    read_dialog(own, labeled("Edit"))
    scene.change(held, job(typed, "2018-02", "2020-12", title: typed))
    scene.add(held)
    scene.tick(held)
    read_refusal(() => scene.remind_as_rita(di_id))
    read_refusal(() => scene.remind_as_ann(di_id))
    read_afresh([report, own, rita.open_tab("/checks")])
    for mail in since.outgoing_calls("MAIL") {
      if not is_about_account(mail.body) { check(mail.header("subject") + "\n" + mail.body) }
    }

    // The check ends.
    scene.close()
    read_afresh([report, own, form])
    report.click("More")
    report.click("Delete check")
    read(report)
    read_toast(report, "Delete it", "The check on")
  })
}

// The sentence is Stet's, and site/catalogs/en.json puts the isolate in it.
test "an employer that changed during an edit doesn't turn the message that quotes it" {
  play(() => {
    scene = drafted([analyst, cook, chef])
    tab = scene.open_history()
    tab.click("Edit Cook at Cedar")
    tab.type("Employer", "Birch")
    scene.change(cook, Job { ..cook, employer: "Ж\u{202E}" })
    tab.click("Save")
    check(tab.texts(css(".field-error"))[0])
  })
}

// With « and » in place of the marks that begin and end an isolate.
fn label_of(tab: BrowserTab, selector: Str) -> Text {
  label = tab.attribute(css(selector), "aria-label") else panic("it has no label")
  label.replace("\u{2068}", "«").replace("\u{2069}", "»")
}

test "a label has its names as they were typed, unless it reuses the ones that are shown" {
  play(() => {
    held = job("בנק", "2018-01", "2020-12", title: "פקיד")
    scene = sent([held])
    person = Contact { ..contact("Di"), name: "דנה" }
    _ = scene.ann.send(Server.suggestions.add(scene.entry(held).id, person, :boss))

    (report, own) = (scene.open_report(), scene.open_history())
    expect label_of(report, "main > section") == "פקיד at בנק"
    expect label_of(report, ".timeline .position") == "פקיד at בנק"
    expect label_of(report, ".leads .row button") == "Ask for names for פקיד at בנק"
    expect label_of(report, ".suggestion button") == "Ask דנה about פקיד at בנק"
    expect label_of(own, ".suggestion button") == "Remove דנה from «פקיד» at «בנק»"

    report.click(css(".suggestion button"))
    own.reload()
    expect label_of(report, ".replies button.end") == "Remind «דנה»"
    expect label_of(own, ".referees button") == "Remind «דנה» about «פקיד» at «בנק»"
  })
}
