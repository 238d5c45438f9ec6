// The candidate's screen, where they write their work history and send it.
import avatar { Avatar }
import calls
import icons { Icon }
import locale
import widgets/dialog
import widgets/toasts
import ../../share/words { isolated, position_label }
import ../../src/history { Entry, History, Referee }
import ../../src/reminders
import ./layout { ReadingPage }
import ./own_leads { OwnLeads }
import ./position_dialogs { AddPosition, EditPosition }

view HistoryScreen(id: Text) at "/history/{id}" in ReadingPage {
  live own = await Server.history.get(id)
  var is_adding = false

  <title>"Your work history"</title>
  <hgroup>
    <h1>"Your work history"</h1>
    <p>"{isolated(@own.recruiter)} is checking your references for {isolated(@own.vacancy)}."</p>
  </hgroup>
  <Guidance own={@own}/>
  <section>
    <header>
      <h2>"Positions"</h2>
      if @own.may_edit {
        <button class.primary={@own.entries.is_empty()} on.click={@is_adding = true}>
          <Icon name={icons.plus}/>"Add a position"
        </button>
      }
    </header>
    if @own.may_edit {
      <p class="muted who-sees">
        "The recruiter can see each position as soon as you save it."
        if @own.status is :sent_back(_) { " They will also see what you changed." }
      </p>
    }
    if @own.entries.is_empty() { <p class="empty">"You haven't added any positions."</p> }
    <ul class="list entries">
      for entry in @own.entries {
        is_asked_about = @own.referees.any(referee => referee.position_id == entry.id)
        <EntryRow entry={entry} may_edit={@own.may_edit} is_asked_about={is_asked_about}/>
      }
    </ul>
  </section>
  if @own.may_edit and not @own.entries.is_empty() { <SendButton check_id={id} own={@own}/> }
  if not @own.entries.is_empty() { <OwnLeads own={@own}/> }
  if not @own.may_edit or not @own.referees.is_empty() {
    <Referees referees={@own.referees} is_open={not @own.is_closed}/>
  }
  if @is_adding {
    <AddPosition check_id={id} on.close={@is_adding = false}/>
  }
}

view Guidance(own: History) {
  wanting_names = own.entries.filter(entry => own.leads[entry.id].names == :waiting)

  match own.status {
    _ if own.is_closed => <p class="alert">"{isolated(own.recruiter)} has closed this check."</p>
    :unsent => <p class="alert">
      "List your positions with their first and last months, and send them when they're all here."
    </p>
    :sent_back(note) => <div class="alert warning stack">
      <p>"{isolated(own.recruiter)} has sent your history back. Correct it, and send it again."</p>
      if not note.is_blank() { <blockquote>{note}</blockquote> }
    </div>
    :sent if not wanting_names.is_empty() => <div class="alert warning">
      shown_positions =
        wanting_names.map(it => position_label(it.job.title, it.job.employer)).join(", ")
      <p>
        "You've sent your history. {isolated(own.recruiter)} would like you to "
        <a href="#leads">"suggest referees"</a>
        " for {shown_positions}."
      </p>
    </div>
    :sent => <p class="alert success">
      "You've sent your history. There's nothing more for you to do."
    </p>
  }
}

view EntryRow(entry: Entry, may_edit: Bool, is_asked_about: Bool) {
  live decision = calls.deciding_on(entry)
  live shown_position = position_label(entry.job.title, entry.job.employer)
  var is_editing = false

  <li>
    <div>
      <strong>{@shown_position}</strong>
      <small>{entry.job.dates.period().label_with_length()}</small>
    </div>
    if may_edit {
      <button class="ghost small" aria-label="Edit {@shown_position}" on.click={@is_editing = true}>
        "Edit"
      </button>
    }
    if may_edit and not is_asked_about {
      <button
        class="ghost small"
        aria-label="Remove {@shown_position}"
        on.click={
          (question, detail) = ("Remove {@shown_position}?", "Any suggestions and tick go with it.")
          if await dialog.confirm(
            question,
            detail: detail,
            accept: "Remove it",
            is_destructive: true,
          ) {
            await Server.history.remove(@decision.seen)
          }
        }
      >
        "Remove"
      </button>
    }
    if @is_editing {
      <EditPosition entry={entry} is_asked_about={is_asked_about} on.close={@is_editing = false}/>
    }
  </li>
}

view SendButton(check_id: Text, own: History) {
  live decision = calls.deciding_on(own.entries)

  <div class="row">
    <button
      class="primary end"
      on.click={
        detail = "You won't be able to change it unless {isolated(own.recruiter)} sends it back."
        if await dialog.confirm("Send your history?", detail: detail, accept: "Send it") {
          await Server.history.send(check_id, @decision.seen)
        }
      }
    >
      <Icon name={icons.send}/>"Send to {isolated(own.recruiter)}"
    </button>
  </div>
}

view Referees(referees: List<Referee>, is_open: Bool) {
  <section class="referees">
    <header>
      <h2>"Referees"</h2>
      if not referees.is_empty() {
        <p class="muted">
          "{referees.count(referee => referee.has_answered)} of {referees.size} answered"
        </p>
      }
    </header>
    if referees.is_empty() { <p class="empty">"No referees have been asked."</p> }
    <ul class="list">
      for referee in referees {
        <RefereeRow referee={referee} is_open={is_open}/>
      }
    </ul>
  </section>
}

view RefereeRow(referee: Referee, is_open: Bool) {
  shown_name = isolated(referee.name)
  shown_position = position_label(referee.title, referee.employer)

  <li class="referee">
    <Avatar name={referee.name}/>
    <div>
      <strong>{shown_name}</strong>
      <small>{shown_position}</small>
      if not referee.has_answered and referee.reminded_at is some(at) {
        <small class="reminded">"You reminded them on {locale.date_time(at)}"</small>
      }
    </div>
    if is_open and not referee.has_answered {
      <button
        class="ghost small"
        aria-label="Remind {shown_name} about {shown_position}"
        on.click={
          await Server.reminders.from_candidate(referee.id)
          // This promises no email, since none goes to someone who has declined.
          toasts.show("You've reminded {shown_name}.", kind: :success)
        }
      >
        "Remind"
      </button>
    }
    <span class="status" class.success={referee.has_answered}>
      if referee.has_answered { "Answered" } else { "Not answered" }
    </span>
  </li>
}
