import calls { Edit }
import server/scenarios { checkpoint, wait }
import ../test/helpers/emails { mailed_by, notices_to }
import ../test/helpers/samples { analyst, contact, cook, designer, giving, harbor, reference }
import ../test/helpers/scenes { Figures, Scene, sent, under_way }
import ../test/helpers/users { id_of, joined, signed_in }
import ./checks
import ./main { play }
import ./people
import ./references
import ./reminders
import ./rows { Reference }

with scenarios

test "each person is emailed a link when it's their turn, and no email has a comment" {
  play(() => {
    since = checkpoint()
    scene = sent([designer])
    request_id = scene.ask(designer, "Bo")
    [to_bo] = notices_to("Bo", since) else panic("expected one")
    expect to_bo.contains("Rita would like a reference for Ann's time at Acme.")
    expect to_bo.contains("https://app.example/references/{request_id}")

    _ = joined("Bo").send(giving(request_id, reference("2020-01", "2020-06", 1, comment: "Late")))
    link = "https://app.example/checks/{scene.id}"
    expect notices_to("Rita", since).map(text => text.trim().lines().join("|"))
      == ["Ann has sent their work history.||{link}", "Bo has replied about Ann.||{link}"]

    scene.send_back()
    [first, second] = notices_to("Ann", since) else panic("expected two")
    expect first.contains("Please enter your work history.")
    expect first.contains("https://app.example/history/{scene.id}")
    expect second.contains("Please correct your work history.")
  })
}

fn to_candidate(verb: Str, check_id: Str) -> Text {
  """
    ann@example.com: Please {verb} your work history
    Rita is checking your references for Head of Design.
    Please {verb} your work history.

    Open this link, and sign in or create an account with this email address:

    https://app.example/history/{check_id}
    """
}

fn to_recruiter(news: Str, check_id: Str) -> Text {
  "rita@example.com: {news}\n{news}.\n\nhttps://app.example/checks/{check_id}"
}

// These four begin from a check that has dates, ratings, comments and a decline to give away.
test "a candidate's emails say this and no more" {
  play(() => {
    scene = under_way()
    Scene { rita, id, .. } = scene
    expect mailed_by(() => scene.send_back(note: "Bo says that you left in 2020."))
      == to_candidate("correct", id)
    expect mailed_by(() => rita.send(Server.reminders.to_candidate(id)))
      == to_candidate("correct", id)

    var next_id = ""
    opening = mailed_by(() => {
      next_id = rita.send(Server.checks.open(contact("Ann"), "Head of Design"))
    })

    expect opening == to_candidate("enter", next_id)
    expect mailed_by(() => rita.send(Server.reminders.to_candidate(next_id))) == opening
  })
}

test "an email that asks for names gives no reason and no months" {
  play(() => {
    scene = under_way()
    expect mailed_by(() => scene.ask_for_names(harbor)) == """
      ann@example.com: Please suggest referees for Junior Designer at Harbor Bank
      Rita is checking your references for Head of Design.
      Please suggest referees for your time as Junior Designer at Harbor Bank.

      Open this link, and sign in or create an account with this email address:

      https://app.example/history/{scene.id}
      """
  })
}

test "a referee's emails say this and no more" {
  play(() => {
    scene = under_way()
    var id = ""
    asking = mailed_by(() => { id = scene.ask(harbor, "Hal") })
    expect asking == """
      hal@example.com: Would you give a reference for Ann?
      Rita would like a reference for Ann's time at Harbor Bank.
      Ann will see whether you've answered, but never what you said.

      Open this link, and sign in or create an account with this email address:

      https://app.example/references/{id}
      """
    expect mailed_by(() => scene.remind_as_rita(id)) == asking
    expect mailed_by(() => scene.remind_as_ann(id)) == asking
  })
}

test "a recruiter's emails say this and no more, and nobody else hears of a reply" {
  play(() => {
    scene = under_way()
    (id, hal) = (scene.ask(harbor, "Hal"), joined("Hal"))
    replied = to_recruiter("Hal has replied about Ann", scene.id)
    (first, second) =
      (reference("2016-01", "2016-06", 1, comment: "Late"), reference("2016-01", "2016-09", 2))
    expect mailed_by(() => hal.send(Server.references.decline(id, "Never again"))) == replied
    expect mailed_by(() => { _ = hal.send(giving(id, first)) }) == replied
    revising = Server.references.give(id, Edit<Reference?>.of(first, second))
    expect mailed_by(() => { _ = hal.send(revising) }) == ""

    expect mailed_by(() => { _ = scene.suggest(harbor, "Ivy") })
      == to_recruiter("Ann has news about referees", scene.id)

    scene.send_back()
    expect mailed_by(() => scene.change(harbor, rows.Job { ..harbor, dates: first.dates })) == ""
    expect mailed_by(() => scene.send())
      == to_recruiter("Ann has sent their work history", scene.id)
  })
}

test "a referee can't fill the recruiter's mailbox, and one who has left hears nothing" {
  is_demoted = each(false, true)
  play(() => {
    (request_id, bo, admin) =
      (sent([designer]).ask(designer, "Bo"), joined("Bo"), signed_in("admin"))
    wait(20s)
    since = checkpoint()
    for reason in ["a", "b", "c"] { bo.send(Server.references.decline(request_id, reason)) }
    expect notices_to("Rita", since).size == 1

    rita_id = id_of(admin, "Rita")
    if is_demoted {
      admin.send(Server.people.set_role(rita_id, :member))
    } else {
      admin.send(Server.people.set_disabled(rita_id, true))
    }

    _ = bo.send(giving(request_id, reference("2020-01", "2020-06", 1)))
    expect notices_to("Rita", since).size == 1
  })
}

test "a reference that's given while the recruiter is disabled is kept, but she isn't emailed" {
  play(() => {
    (scene, admin) = (sent([analyst, cook]), signed_in("admin"))
    (rita_id, since) = (id_of(admin, "Rita"), checkpoint())
    to_di = scene.ask(analyst, "Di")
    expect notices_to("Di", since).size == 1

    admin.send(Server.people.set_disabled(rita_id, true))
    _ = joined("Di").send(giving(to_di, reference("2018-01", "2019-12", 4, relationship: :boss)))
    wait(1m)
    admin.send(Server.people.set_disabled(rita_id, false))
    restored = Scene { ..scene, rita: signed_in("Rita") }
    expect restored.figures() == Figures { covered: 24, worked: 60, by_boss: 24, independently: 24 }
    expect not notices_to("Rita", since).any(text => text.contains("Di has replied"))
  })
}
