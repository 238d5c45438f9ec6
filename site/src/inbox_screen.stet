// The histories and references that the user has been asked for.
import icons { Icon }
import ../../share/words { isolated }
import ../../src/account
import ../../src/inbox { Task }
import ./layout { ReadingPage }

view InboxScreen() at "/inbox" in ReadingPage {
  live me = await Server.account.me()
  live asked = await Server.inbox.list()

  <title>"Asked of you"</title>
  <hgroup>
    <h1>"Asked of you"</h1>
    <p>"The work histories and references that recruiters would like from you."</p>
  </hgroup>
  if @asked.is_empty() {
    <p class="empty">
      "Nobody has asked {@me.email} for anything. If you were emailed at another address, sign in with that one."
    </p>
  }
  <ul class="list">
    for row in @asked { <TaskRow row={row}/> }
  </ul>
}

view TaskRow(row: Task) {
  <li>
    <Icon name={if row.kind is :history { icons.briefcase } else { icons.message_square_quote }}/>
    <div>
      match row.kind {
        :history => <a href="/history/{row.id}">{row.title}</a>
        :reference => <a href="/references/{row.id}">{row.title}</a>
      }
      <small>"Asked by {isolated(row.recruiter)}"</small>
    </div>
    match row.progress {
      :to_do => <span class="status warning">"To do"</span>
      :sent => <span class="status success">"Sent"</span>
      :declined => <span class="status">"Declined"</span>
      :closed => <span class="status">"Closed"</span>
    }
  </li>
}
