// Gives a test a client for each person. `client.send(Server.FILE.NAME(…))` makes the call that the
// page would, and returns its result or fails as it would there. `post_call` gives the raw reply.
import server/scenarios { Reply, TestClient, anonymous, as_user, checkpoint }
import ../../src/account
import ../../src/people
import ../../src/reset
import ../../src/roles { Role }
import ./emails { mailed_code }
import ./samples { contact }

// The settings in `play` add an admin, who is `signed_in("admin")`.
pub fn signed_in(name: Str) -> TestClient {
  signing_in = Server.account.sign_in("{name}@example.com", "a-password")
  as_user(name).with_login(anonymous().post_call(signing_in))
}

// Someone creates their own account, which only works once they've been asked for something. For an
// outsider, use `invited`.
pub fn joined(name: Str) -> TestClient { as_user(name).with_login(try_joining(name)) }

pub fn try_joining(name: Str) -> Reply {
  since = checkpoint()
  _ = post_join(name, none)
  post_join(name, mailed_code(name, since))
}

pub fn post_join(name: Str, code: Text?) -> Reply {
  anonymous().post_call(Server.account.join(name, contact(name).email, "a-password", code))
}

// Returns someone whom the admin has invited, and their account's id.
pub fn invited(name: Str, role: Role = :member) -> (TestClient, Text) {
  (admin, since) = (signed_in("admin"), checkpoint())
  admin.send(Server.people.invite(name, contact(name).email, role))
  anonymous().send(Server.reset.set_password(mailed_code(name, since), "a-password"))
  (signed_in(name), id_of(admin, name))
}

pub fn id_of(staff: TestClient, name: Str) -> Text {
  everyone = staff.send(Server.people.list())
  copy (everyone.first_where(it => it.email == "{contact(name).email}") else panic("not listed")).id
}
