import test_tabs { open_tab }
import server/scenarios { Reply, anonymous, checkpoint }
import server/two_worlds
import ../test/helpers/emails { mailed_code }
import ../test/helpers/forms { join_by_form, sign_in_by_form }
import ../test/helpers/samples { contact, designer }
import ../test/helpers/scenes { opened, sent }
import ../test/helpers/users { joined, post_join, signed_in, try_joining }
import ./checks
import ./inbox
import ./main { play }
import ./people
import ./requests
import ./reset

test "signing in takes the right password, which its owner can change" with scenarios, test_tabs {
  play(() => {
    (_, tab) = (opened(), open_tab("/"))
    sign_in_by_form(tab, "ann", "a-wrong-one")
    expect tab.is_visible("Those details don't match an account.")
    sign_in_by_form(tab, "ann", "a-password")
    tab.visit("/account")
    tab.type("Current password", "a-password")
    tab.type("New password", "another-password")
    tab.click("Change password")
    expect tab.is_visible("Your password has been changed.")
  })
}

test "nobody joins without the code that was mailed to their address" with scenarios {
  play(() => {
    since = checkpoint()
    _ = post_join("ann", none)
    expect post_join("bo", mailed_code("ann", since)).contains("That code is wrong")
    expect anonymous().send(Server.account.sign_in("bo@example.com", "a-password")) fails _
  })
}

test "the first admin can change their name" with scenarios, test_tabs {
  play(() => {
    admin = signed_in("admin")
    tab = admin.open_tab("/account")
    tab.type("Your name", "Ada Lund")
    tab.click("Change name")
    expect admin.send(Server.account.me()).name == "Ada Lund"
  })
}

// ## Who may join

const nobody_asked = "Nobody has asked this address for a work history or a reference."
  + " Use the address that the request was sent to."

fn is_turned_away(reply: Reply) -> Bool { reply.status() == 403 and reply.contains(nobody_asked) }

fn everyone() -> List<Text> {
  signed_in("admin").send(Server.people.list()).map(it => Text(it.email.cut('@').0)).sorted()
}

test "a stranger can't join until they're asked for something" with scenarios {
  play(() => {
    scene = sent([designer])
    asking =
      scene.rita.new_call(Server.requests.ask(calls.Seen.of(scene.entry(designer)), contact("Di")))
    as_typed = asking.body.replace("di@example.com", "Di@Example.com")
    expect as_typed != asking.body
      and scene.rita.post("/_calls/requests/ask", as_typed).status() == 200
    for code in [none, some(Text("k7qm-2x9d-ht4b"))] {
      (to_di, to_eve) = (post_join("di", code), post_join("eve", code))
      expect (to_di.status(), to_di.body) == (to_eve.status(), to_eve.body)
      expect if code is none {
        to_eve.status() == 200
      } else {
        to_eve.contains("That code is wrong")
      }
    }

    expect joined("di").send(Server.inbox.list()).map(it => it.title)
      == ["A reference for Ann, Designer at Acme"]

    expect is_turned_away(try_joining("eve"))
    expect everyone() == ["admin", "ann", "di", "rita"]
    expect anonymous().send(Server.account.sign_in("eve@example.com", "a-password")) fails _

    _ = scene.rita.send(Server.checks.open(contact("Eve"), "Cook"))
    expect joined("eve").send(Server.inbox.list()).size == 1
  })
}

test "a request lets someone join only while it stands in an open check" with scenarios {
  play(() => {
    first = sent([designer])
    second = first.another("Cook", [designer])
    (to_fay, _, since) = (first.ask(designer, "Fay"), second.ask(designer, "Gus"), checkpoint())

    _ = post_join("Fay", none)
    code = mailed_code("Fay", since)
    first.withdraw(to_fay)
    second.close()
    expect is_turned_away(post_join("Fay", code)) and is_turned_away(try_joining("Gus"))

    second.reopen()
    expect joined("Gus").send(Server.inbox.list()).size == 1
    second.close()
    second.delete()
    expect signed_in("Gus").send(Server.inbox.list()).is_empty()

    before_reset = checkpoint()
    anonymous().send(Server.reset.send_link("gus@example.com"))
    anonymous()
      .send(Server.reset.set_password(mailed_code("Gus", before_reset), "another-password"))
    anonymous().send(Server.account.sign_in("gus@example.com", "another-password"))
  })
}

test "a candidate can join only while one of their checks is open, and not with a +tag"
    with scenarios {
  play(() => {
    (admin, opening) = (signed_in("admin"), Server.checks.open(contact("Ann"), "Cook"))
    ids = [admin.send(opening), admin.send(opening), admin.send(opening)]
    for id in ids { admin.send(Server.checks.set_closed(id, true)) }
    expect is_turned_away(try_joining("Ann"))
    admin.send(Server.checks.set_closed(ids[1], false))
    expect is_turned_away(try_joining("Ann+ref")) and try_joining("Ann").status() == 200
  })
}

test "without the right code, nobody can tell whether an address was asked" with scenarios {
  set_time_limit(10m)
  is_candidate = each(false, true)
  two_worlds.run(play, worlds => {
    scene = sent([designer])
    asking = if is_candidate {
      Server.checks.open(contact("Di"), "Cook")
    } else {
      Server.requests.ask(calls.Seen.of(scene.entry(designer)), contact("Di"))
    }

    _ = worlds.secretly(
      owner: scene.rita,
      outsiders: [anonymous()],
      () => scene.rita.post_call(asking),
    )
    since = checkpoint()
    expect post_join("Eve", none).status() == 200
    codes: List<Text?> = [none, some(""), some("k7qm-2x9d-ht4b"), some(mailed_code("Eve", since))]

    // This goes on past the limits on codes and on sign-ups.
    for _ in 0..25 {
      for code in codes { _ = post_join("Di", code) }
    }

    _ = anonymous().post_call(Server.account.sign_in("di@example.com", "a-password"))
    _ = anonymous().post_call(Server.reset.send_link("di@example.com"))
  })
}

test "someone who tries the wrong address is told so, and can go on with the right one"
    with scenarios, test_tabs {
  play(() => {
    tab = open_tab("/references/{sent([designer]).ask(designer, "Bo")}")
    join_by_form(tab, "Bo.Home")
    expect tab.is_visible(nobody_asked)

    since = checkpoint()
    tab.type("Email", "BO@Example.com")
    tab.click("Join")
    tab.type("Code", mailed_code("Bo", since))
    tab.click("Join")
    expect tab.is_visible("Rita is asking about their time as Designer at Acme.")
  })
}
