// The emails that tell people that it's their turn. Each is queued in the change that causes it,
// so that a crash can't lose it.
import error
import json { Json }
import smtp
import server/backend { Tx }
import server/jobs
import server/mail
import ./letters { Letter }
import ./mail_settings { Mailer }
import ./roles { Role }
import ./state { database, State }

// A notice has only an id, so that nothing is sent about a row that has since been deleted.
pub type Notice =
  | history_wanted(check_id: Text)
  | history_sent(check_id: Text)
  | names_wanted(position_id: Text)
  | referee_news(check_id: Text)
  | reference_wanted(request_id: Text)
  | reply_arrived(request_id: Text)

pub Notice is Json { is_saved = true }

data Notices {}

Notices is jobs.Queue {
  name = "notices"
  Value = Notice
}

pub fn queue(edit tx: Tx, notice: Notice) {
  sender_id = copy tx.user_id
  Notices {}.add(edit tx, sender_id, notice)
}

// Runs until the server stops. account_mail.stet logs what's wrong with the settings.
pub fn send_queued() {
  mailer = mail_settings.mailer() catch _ { return }
  site_url = mail_settings.site_url() catch _ { return }
  Notices {}.run_calls(database, :one_peer, job => {
    if letter_for(job.value) is some(letter) { send(mailer, site_url, letter) }
  })
}

// privacy.stet proves what this leaves out, so put all of an email's words in its Letter.
pub fn Notice.letter(self, db: State) -> Letter? {
  // Nobody is written to for being suggested, and no referee against a hold or after replying.
  claim if result is some(letter) {
    if self is :reference_wanted(id) {
      db.requests.row(id) is some(request)
        and letter.to == request.referee.email
        and db.hold_against(request) is none
        and not db.has_reply(id)
    } else {
      db.checks.row(letter.id) is some(about)
        and (letter.to == about.candidate.email or db.has_email(about.recruiter_id, letter.to))
    }
  }

  match self {
    :history_wanted(id) => letters.history_wanted(db, id)
    :history_sent(id) => letters.history_sent(db, id)
    :names_wanted(id) => letters.names_wanted(db, id)
    :referee_news(id) => letters.referee_news(db, id)
    :reference_wanted(id) => letters.reference_wanted(db, id)
    :reply_arrived(id) => letters.reply_arrived(db, id)
  }
}

fn letter_for(notice: Notice) -> Letter? {
  letter = try notice.letter(database.state())

  // Nothing goes to a recruiter who has left, or in their name.
  recruiter = try database.members().get(letter.recruiter_id)
  if recruiter.disabled or recruiter.role < Role.recruiter.rank() { none } else { letter }
}

// If this fails, it's called again later.
fn send(mailer: Mailer, site_url: Href, letter: Letter) {
  address = smtp.Address.parse("{letter.to}") else fail jobs.give_up(error.other("bad address"))
  link: Href = "{site_url}/{letter.screen}/{letter.id}"
  message = smtp.Mail {
    sender: smtp.Mailbox { name: "References With Dates", address: mailer.sender },
    to: [smtp.Mailbox { name: "", address }],
    subject: letter.subject,
    text: "{letter.text}\n\n{link}\n",
  }

  with mail.Transport = mailer.relay { jobs.require_sent(mail.try_send("", message)) }
}
