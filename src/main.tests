// Scenes run the real main on a simulated network, disk and clock.
import server/scenarios { anonymous }
import ../test/helpers/samples { contact }
import ../test/helpers/users { joined, signed_in }
import ./account
import ./checks
import ./reset

// Starts the server and runs a scene.
pub fn play(scene: fn()) {
  scenarios.run(main, settings: usual_settings().map(it => it[..]), scene)
}

fn usual_settings() -> List<Text> {
  [
    "ADMIN_EMAIL=admin@example.com",
    "ADMIN_PASSWORD=a-password",
    "SMTP={scenarios.mail_relay_address("smtp")}",
    "MAIL_FROM=app@example.com",
    "SITE_URL=https://app.example",
  ]
}

test "with no MAIL_FROM the server runs, but refuses whatever would wait for an email"
    with scenarios {
  given = usual_settings().filter(it => not it.starts_with("MAIL_FROM="))
  scenarios.run(main, settings: given.map(it => it[..]), () => {
    admin = signed_in("admin")
    _ = admin.send(Server.checks.open(contact("Ann"), "Head of Design"))

    refusal = "This site can't send email yet."
    joining = Server.account.join("Ann", contact("Ann").email, "a-password", none)
    expect anonymous().send(joining) fails e and e.message == refusal
    expect admin.send(Server.people.invite("Ivy", contact("Ivy").email, :member)) fails e
      and e.message == refusal
    expect anonymous().send(Server.reset.send_link("admin@example.com")) fails e
      and e.message == refusal
  })
}
