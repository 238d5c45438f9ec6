// Scenes run the real main on a simulated network, disk and clock.
import test_tabs { css, open_tab }
import server/scenarios { anonymous }
import ../test/helpers/forms { join_by_form, sign_in_by_form, type_dates }
import ../test/helpers/samples { contact }
import ../test/helpers/users { joined, signed_in }
import ./account
import ./checks
import ./reset

// Starts the server and runs a scene.
pub fn play(scene: fn()) {
  scenarios.run(main, settings: usual_settings().map(it => it[..]), scene)
}

fn usual_settings() -> List<Text> {
  [
    "ADMIN_EMAIL=admin@example.com",
    "ADMIN_PASSWORD=a-password",
    "SMTP={scenarios.mail_relay_address("smtp")}",
    "MAIL_FROM=app@example.com",
    "SITE_URL=https://app.example",
  ]
}

test "with no MAIL_FROM the server runs, but refuses whatever would wait for an email"
    with scenarios {
  given = usual_settings().filter(it => not it.starts_with("MAIL_FROM="))
  scenarios.run(main, settings: given.map(it => it[..]), () => {
    admin = signed_in("admin")
    _ = admin.send(Server.checks.open(contact("Ann"), "Head of Design"))

    refusal = "This site can't send email yet."
    joining = Server.account.join("Ann", contact("Ann").email, "a-password", none)
    expect anonymous().send(joining) fails e and e.message == refusal
    expect admin.send(Server.people.invite("Ivy", contact("Ivy").email, :member)) fails e
      and e.message == refusal
    expect anonymous().send(Server.reset.send_link("admin@example.com")) fails e
      and e.message == refusal
  })
}

test "the example in README.md gives the figures that it says" with scenarios, test_tabs {
  set_time_limit(2m)
  play(() => {
    tab = open_tab("/")
    sign_in_by_form(tab, "admin", "a-password")
    tab.click("New check")
    tab.type("Candidate's name", "Ann")
    tab.type("Candidate's email", "ann@example.com")
    tab.type("Applying for", "Chef")
    for target in ["Open the check", "Sign out"] { tab.click(target) }

    join_by_form(tab, "Ann")
    for target in ["Your work history, for Chef", "Add a position"] { tab.click(target) }
    tab.type("Employer", "Cedar")
    tab.type("Job title", "Cook")
    type_dates(tab, "January 2020", "December 2022")
    for target in ["Save", "Send to Admin", "Send it", "Sign out"] { tab.click(target) }

    sign_in_by_form(tab, "admin", "a-password")
    for target in ["Ann", "Ask a referee about Cedar"] { tab.click(target) }
    tab.type("Referee's name", "Bo")
    tab.type("Referee's email", "bo@example.com")
    for target in ["Ask", "Sign out"] { tab.click(target) }

    join_by_form(tab, "Bo")
    tab.click("A reference for Ann, Cook at Cedar")
    type_dates(tab, "January 2021", "December 2022")
    for target in ["Boss", "4 Strong", "Send reference", "Sign out"] { tab.click(target) }

    sign_in_by_form(tab, "admin", "a-password")
    tab.click("Ann")
    expect tab.texts(css(".stats dd"))[..4] == [
      "66%",
      "24 of 36 months, 24 by a boss, 24 independently",
      "12 months",
      "Longest: Jan 2020 – Dec 2020",
    ]
  })
}
