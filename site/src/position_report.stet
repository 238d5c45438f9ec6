// One position on the recruiter's screen: what to follow up, and what each referee said.
import avatar { Avatar }
import locale
import widgets/dialog
import widgets/toasts
import ../../share/months { length_label }
import ../../share/words { hold_message, isolated, position_label, spoken_position_label }
import ../../src/leads { Leads }
import ../../src/reminders
import ../../src/report { PositionReport, RefereeReport }
import ../../src/requests
import ./ask_dialog { AskButton }
import ./leads_report { Suggestions }
import ./rating { RatingDots }

pub view PositionSection(
  candidate: Str,
  position: PositionReport,
  found: Leads,
  is_open: Bool,
  may_ask: Bool,
) {
  job = position.entry.job

  <section aria-label={spoken_position_label(job.title, job.employer)}>
    <header>
      <hgroup>
        <h2>{position_label(job.title, job.employer)}</h2>
        <p>{job.dates.period().label_with_length()}</p>
      </hgroup>
      if may_ask and not found.is_on_hold {
        <AskButton entry={position.entry} gaps={position.coverage.gaps()}/>
      }
    </header>
    if found.is_on_hold {
      <p class="alert warning hold">
        <span><strong>"On hold."</strong>" {hold_message(candidate, job.employer)}"</span>
      </p>
    }
    <div class="details">
      <Findings position={position}/>
      <div class="stack">
        if position.referees.is_empty() {
          <p class="empty">"Nobody has been asked about this position."</p>
        } else {
          <ul class="replies">
            for referee in position.referees {
              <RefereeCard candidate={candidate} referee={referee} is_open={is_open}/>
            }
          </ul>
        }
        <Suggestions candidate={candidate} entry={position.entry} found={found} may_ask={may_ask}/>
      </div>
    </div>
  </section>
}

view Findings(position: PositionReport) {
  <ul class="findings">
    for i, dispute in position.disputes key i {
      (higher, lower) = (dispute.higher, dispute.lower)
      <li class="dispute">
        <strong>"{isolated(higher.name)} and {isolated(lower.name)} sharply disagree"</strong>
        <span>
          "They rate the work {higher.opinion.rating} and {lower.opinion.rating}, and share {dispute.period.label()}."
        </span>
      </li>
    }
    for gap in position.coverage.gaps() key gap.first {
      <li class="uncovered">
        <strong>"Nobody can speak for {length_label(gap.size())}"</strong>
        <span>{gap.label()}</span>
      </li>
    }
    for i, mismatch in position.mismatches key i {
      <li>
        <strong>"{isolated(mismatch.name)}'s dates don't fit"</strong>
        <span>
          "{mismatch.months_outside} of their months are outside this position, and don't count."
        </span>
      </li>
    }
    if position.coverage.gaps().is_empty() {
      <li class="complete"><strong>"Every month is covered"</strong></li>
    }
  </ul>
}

view RefereeCard(candidate: Str, referee: RefereeReport, is_open: Bool) {
  <li class="card">
    <div class="who">
      <Avatar name={referee.contact.name}/>
      <div>
        <strong>{isolated(referee.contact.name)}</strong><small>"{referee.contact.email}"</small>
      </div>
      if referee.origin is some(origin) {
        <small class="origin">
          if origin is :suggested { "Suggested by {isolated(candidate)}" } else { "Independent" }
        </small>
      }
      match referee.reply {
        :waiting => <span class="badge">"No reply yet"</span>
        :declined(_) => <span class="badge warning">"Declined"</span>
        :given(reference, _) => <RatingDots rating={reference.rating}/>
      }
    </div>
    match referee.reply {
      :waiting => <Unanswered candidate={candidate} referee={referee} is_open={is_open}/>
      :declined(reason) => if not reason.is_blank() { <blockquote>{reason}</blockquote> }
      :given(reference, at) => {
        <div class="row">
          <p class="muted">
            "{reference.relationship.label}, {reference.dates.period().label_with_length()}"
          </p>
          <small class="end">"Answered {locale.date_time(at)}"</small>
        </div>
        if not reference.comment.is_blank() { <blockquote>{reference.comment}</blockquote> }
      }
    }
  </li>
}

view Unanswered(candidate: Str, referee: RefereeReport, is_open: Bool) {
  live shown_name = isolated(referee.contact.name)

  <div class="row">
    <div class="times">
      <small>
        "Asked {locale.date_time(referee.asked_at)}"
        if referee.reminded_at is some(at) { ", and reminded {locale.date_time(at)}" }
      </small>
      if referee.candidate_reminded_at is some(at) {
        <small class="reminded">
          "Reminded by {isolated(candidate)} on {locale.date_time(at)}"
        </small>
      }
    </div>
    if is_open {
      <button
        class="ghost small end"
        aria-label="Remind {@shown_name}"
        on.click={
          await Server.reminders.to_referee(referee.id)
          toasts.show("We're emailing {@shown_name} a reminder.", kind: :success)
        }
      >
        "Remind"
      </button>
      <button
        class="ghost small"
        aria-label="Withdraw the request to {@shown_name}"
        on.click={
          question = "Withdraw the request to {@shown_name}?"
          if await dialog.confirm(question, accept: "Withdraw it", is_destructive: true) {
            await Server.requests.withdraw(referee.id)
          }
        }
      >
        "Withdraw"
      </button>
    }
  </div>
}
