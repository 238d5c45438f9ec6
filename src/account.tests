// Scenes get their users from `joined`, `signed_in` and `join_by_form`, and from people.tests.
import test_tabs { BrowserTab, open_tab }
import server/scenarios {
  Checkpoint, Reply, TestClient, anonymous, as_user, becomes_true, checkpoint, last_as_reply,
}
import ../share/words { contact }
import ./checks { opened }
import ./inbox
import ./main { play }
import ./people { invited }
import ./requests { ready_for_referees }

// `Server.FILE.NAME(…)` makes the call that the page would. A client's `send` sends it and returns
// the result, or fails as it would on the page. `post_call` returns the whole reply.
pub fn joined(name: Str) -> TestClient {
  if not anyone_may_join { return invited(name).0 }
  as_user(name).with_login(try_joining(name))
}

pub fn try_joining(name: Str) -> Reply {
  since = checkpoint()
  _ = post_join(name, none)
  post_join(name, mailed_code(name, since))
}

fn post_join(name: Str, code: Text?) -> Reply {
  anonymous().post_call(Server.account.join(name, contact(name).email, "a-password", code))
}

pub fn mail_to(name: Str, since: Checkpoint) -> List<Text> {
  sent = since.outgoing_calls("MAIL {contact(name).email}")
  sent.map(call => last_as_reply([call]).body)
}

pub fn is_about_account(mail: Str) -> Bool { mail.contains("If you didn't expect this email") }

// Returns the code in the newest mail about their account, which starts with that or with a link
// that ends in it.
pub fn mailed_code(name: Str, since: Checkpoint) -> Text {
  expect becomes_true(20s, () => mail_to(name, since).any(is_about_account))
  newest = mail_to(name, since).last_where(is_about_account) else never
  line = copy newest.lines()[0]
  Text(line.cut('#').1 else line)
}

// The settings in `play` add an admin, who is `signed_in("admin")`.
pub fn signed_in(name: Str) -> TestClient {
  signing_in = Server.account.sign_in("{name}@example.com", "a-password")
  as_user(name).with_login(anonymous().post_call(signing_in))
}

pub fn join_by_form(tab: BrowserTab, name: Str) {
  if not anyone_may_join {
    _ = invited(name)
    return sign_in_by_form(tab, name, "a-password")
  }

  tab.click("Create an account")
  tab.type("Email", "{name}@example.com")
  tab.type("Name", name)
  tab.type("Password", "a-password")
  since = checkpoint()
  tab.click("Join")
  tab.type("Code", mailed_code(name, since))
  tab.click("Join")
}

pub fn sign_in_by_form(tab: BrowserTab, name: Str, password: Str) {
  tab.type("Email", "{name}@example.com")
  tab.type("Password", password)
  tab.click("Sign in")
}

test "signing in takes the right password, which its owner can change" with scenarios, test_tabs {
  play(() => {
    (_, tab) = (opened(), open_tab("/"))
    sign_in_by_form(tab, "ann", "a-wrong-one")
    expect tab.is_visible("Those details don't match an account.")
    sign_in_by_form(tab, "ann", "a-password")
    tab.visit("/account")
    tab.type("Current password", "a-password")
    tab.type("New password", "another-password")
    tab.click("Change password")
    expect tab.is_visible("Your password has been changed.")
  })
}

test "nobody joins without the code that was mailed to their address" with scenarios {
  play(() => {
    since = checkpoint()
    _ = post_join("ann", none)
    code = if anyone_may_join { mailed_code("ann", since) } else { "" }
    refusal = if anyone_may_join { "That code is wrong" } else { "You need an invitation" }
    expect post_join("bo", code).contains(refusal)
    expect anonymous().send(Server.account.sign_in("bo@example.com", "a-password")) fails _
  })
}

test "the first admin can change their name" with scenarios, test_tabs {
  play(() => {
    admin = signed_in("admin")
    tab = admin.open_tab("/account")
    tab.type("Your name", "Ada Lund")
    tab.click("Change name")
    expect admin.send(Server.account.me()).name == "Ada Lund"
  })
}

// ## Who may join

fn is_turned_away(name: Str) -> Bool {
  reply = try_joining(name)
  reply.status() == 403
    and reply.contains(
      "Nobody has asked this address for a work history or a reference. Use the address that the request was sent to."
    )
}

fn everyone() -> List<Text> {
  signed_in("admin").send(Server.people.list()).map(it => Text(it.email.cut('@').0)).sorted()
}

test "a stranger can't join until they're asked for something" with scenarios {
  play(() => {
    scene = ready_for_referees()
    asking = scene.rita.new_call(Server.requests.ask(calls.Seen.of(scene.entry), contact("Di")))
    as_typed = asking.body.replace("di@example.com", "Di@Example.com")
    expect as_typed != asking.body
      and scene.rita.post("/_calls/requests/ask", as_typed).status() == 200
    expect joined("di").send(Server.inbox.list()).map(it => it.title)
      == ["A reference for Ann, Designer at Acme"]

    expect is_turned_away("eve")
    expect everyone() == ["admin", "ann", "di", "rita"]
    expect anonymous().send(Server.account.sign_in("eve@example.com", "a-password")) fails _

    _ = scene.rita.send(Server.checks.open(contact("Eve"), "Cook"))
    expect joined("eve").send(Server.inbox.list()).size == 1
  })
}
