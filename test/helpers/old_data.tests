// Opens the data that older builds saved. test/old_data/README.md says what's in each folder.
import server/scenarios
import ../../src/overview
import ./scenes { Scene }
import ./users { signed_in }

pub const before_corrections = embed "../old_data/before_corrections/"
pub const before_suggestions = embed "../old_data/before_suggestions/"
pub const before_reminders = embed "../old_data/before_reminders/"
pub const before_spellings = embed "../old_data/before_spellings/"

// Call this first in a scene. The server comes back on one of those folders, at noon on March 2.
//
// Every scene begins on the morning of March 1 and uses the same idempotency keys, so the old
// scene's have to be a day old and expire. Only Rita's reminder in before_reminders is newer. Its
// test needs her 24 hours to be running still, and doesn't use that key again.
pub fn restart_on(folder: [(Str, [u8])]) {
  scenarios.kill()
  scenarios.wait(27h)
  for (name, contents) in folder { scenarios.write_file("old/{name}", contents) }
  scenarios.start(["DATA=old"])
}

// Rita and Ann sign in, and go on with one of its checks.
pub fn old_check(vacancy: Str = "Head of Design") -> Scene {
  rita = signed_in("Rita")
  found = rita.send(Server.overview.get(false)).summaries.first_where(it => it.vacancy == vacancy)
  Scene { rita, ann: signed_in("Ann"), id: (found else panic("no such check")).id }
}
