// The recruiter's screen for one check.
import widgets/toasts
import ../../share/words { isolated }
import ../../src/reminders
import ../../src/report { Report }
import ./check_actions { CheckActions }
import ./corrections_report { ChangedFinding, CorrectionsSection }
import ./layout { Shell }
import ./position_report { PositionSection }
import ./timeline { Timeline }

view ReportScreen(id: Text) at "/checks/{id}" in Shell {
  live found = await Server.report.get(id)
  live candidate = @found.candidate
  live is_changed = not @found.corrections.is_empty()

  <title>{isolated(@candidate.name)}</title>
  <main class="flow">
    <header>
      <hgroup>
        <h1>{isolated(@candidate.name)}</h1>
        <p>"Applying for {isolated(@found.vacancy)} · {@candidate.email}"</p>
      </hgroup>
      <CheckActions id={id} found={@found}/>
    </header>
    <Status id={id} found={@found}/>
    if @is_changed { <ChangedFinding corrections={@found.corrections}/> }
    if @found.positions.is_empty() {
      reason = if @is_changed { "has removed every position" } else { "hasn't added any positions" }
      <p class="empty">"There's no timeline, since {isolated(@candidate.name)} {reason}."</p>
    } else {
      <Totals found={@found}/>
      <Timeline report={@found}/>
    }
    if @is_changed { <CorrectionsSection corrections={@found.corrections}/> }
    for position in @found.positions key position.entry.id {
      is_open = not @found.is_closed
      <PositionSection
        candidate={@candidate.name}
        position={position}
        found={@found.leads[position.entry.id]}
        is_open={is_open}
        may_ask={is_open and @found.history is :sent}
      />
    }
  </main>
}

view Status(id: Text, found: Report) {
  live shown_name = isolated(found.candidate.name)

  if found.is_closed {
    <p class="alert">"This check is closed, so nobody can change anything in it."</p>
  } else if found.history is not :sent {
    <div class="alert warning row">
      <p>"You can ask referees once {@shown_name} sends their history."</p>
      <button
        class="small end"
        on.click={
          await Server.reminders.to_candidate(id)
          toasts.show("We're emailing {@shown_name} a reminder.", kind: :success)
        }
      >
        "Remind {@shown_name}"
      </button>
    </div>
  }
}

view Totals(found: Report) {
  whole = found.coverage
  disputes = found.positions.sum(position => position.disputes.size)

  <dl class="stats">
    <div>
      <dt>"Covered"</dt>
      <dd>"{whole.percent()}%"</dd>
      <dd>
        "{whole.covered} of {whole.worked.with_noun("month", "months")}, {found.covered_by_boss} by a boss, "
        <span class="unbroken">"{found.covered_independently} independently"</span>
      </dd>
    </div>
    <div>
      <dt>"Nobody can speak for"</dt>
      <dd>{(whole.worked - whole.covered).with_noun("month", "months")}</dd>
      if whole.gaps().max_by(gap => gap.size()) is some(longest) {
        <dd>"Longest: {longest.label()}"</dd>
      }
    </div>
    <div>
      <dt>"Sharp disagreements"</dt>
      <dd>"{disputes}"</dd>
      <dd>"Ratings two or more points apart"</dd>
    </div>
    <div>
      <dt>"References"</dt>
      <dd>"{found.answered}"</dd>
      <dd>"of {found.asked} asked for"</dd>
    </div>
  </dl>
}
