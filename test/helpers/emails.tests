// Reads the emails that the server has sent. A notice is one about a check. Reading those lets 20
// seconds pass, so that any that's queued has gone.
import server/scenarios { Checkpoint, becomes_true, checkpoint, last_as_reply, wait }
import ./samples { contact }

// The text of each notice that they've been sent, leaving out the mail about their account.
pub fn notices_to(name: Str, since: Checkpoint) -> List<Text> {
  wait(20s)
  mail_to(name, since).filter(text => not is_about_account(text))
}

// Every notice that a step causes, whoever it's to, with its address, its subject and all its text.
pub fn mailed_by(step: fn()) -> Text {
  wait(20s)
  since = checkpoint()
  step()
  wait(20s)
  sent = since.outgoing_calls("MAIL").filter(it => not is_about_account(it.body))
  sent
    .map(it => "{it.header("to")}: {it.header("subject")}\n{it.body.lines().join("\n")}")
    .join("\n")
}

// How many emails of news about referees Rita has been sent.
pub fn news_since(since: Checkpoint) -> Int {
  notices_to("Rita", since).count(text => text.starts_with("Ann has news about referees."))
}

// Returns the code in the newest mail about their account, which starts with that or with a link
// that ends in it.
pub fn mailed_code(name: Str, since: Checkpoint) -> Text {
  expect becomes_true(20s, () => mail_to(name, since).any(is_about_account))
  newest = mail_to(name, since).last_where(is_about_account) else never
  line = copy newest.lines()[0]
  Text(line.cut('#').1 else line)
}

pub fn is_about_account(mail: Str) -> Bool { mail.contains("If you didn't expect this email") }

fn mail_to(name: Str, since: Checkpoint) -> List<Text> {
  sent = since.outgoing_calls("MAIL {contact(name).email}")
  sent.map(call => last_as_reply([call]).body)
}
