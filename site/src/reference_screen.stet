// The referee's screen, which has one request and their own reply to it.
import drafts
import ../../share/words { isolated, position_label }
import ../../src/references { Question }
import ../../src/rows { Reference }
import ./layout { ReadingPage }
import ./rating { RatingDots }
import ./reference_form { DeclineDialog, ReferenceForm, discard_draft, has_draft }

view ReferenceScreen(id: Text) at "/references/{id}" in ReadingPage {
  live question = await Server.references.get(id)
  live saved: Reference? = if @question.reply is :given(reference, _) { reference } else { none }
  live shown_candidate = isolated(@question.candidate)
  live shown_recruiter = isolated(@question.recruiter)
  var is_revising = @question.reply is not :waiting and has_draft()
  var is_declining = false

  <title>"A reference for {@shown_candidate}"</title>
  <hgroup>
    <h1>"A reference for {@shown_candidate}"</h1>
    <p>
      "{@shown_recruiter} is asking about their time as {position_label(@question.title, @question.employer)}."
    </p>
  </hgroup>
  <p class="alert">
    "Only {@shown_recruiter} can read what you say. {@shown_candidate} sees whether you've answered, and nothing more."
  </p>
  if @question.is_closed {
    <p class="alert warning">"{@shown_recruiter} has closed this check, and needs nothing more."</p>
    <OwnReply question={@question}/>
  } else if @question.reply is :waiting or @is_revising {
    <ReferenceForm
      id={id}
      candidate={@question.candidate}
      saved={@saved}
      on.saved={@is_revising = false}
    >
      if @is_revising {
        <button
          type="button"
          on.click={
            discard_draft(id)
            @is_revising = false
          }
        >
          "Cancel"
        </button>
      } else {
        <button type="button" class="ghost" on.click={@is_declining = true}>
          "I'd rather not"
        </button>
      }
    </ReferenceForm>
  } else {
    <OwnReply question={@question} on.revise={@is_revising = true}/>
  }

  // The form goes if the check is closed, and this then shows what was in it.
  <drafts.UnsavedDrafts/>
  if @is_declining {
    <DeclineDialog
      id={id}
      recruiter={@question.recruiter}
      on.declined={discard_draft(id)}
      on.close={@is_declining = false}
    />
  }
}

view OwnReply(question: Question, on.revise) {
  match question.reply {
    :waiting => {}
    :given(reference, _) => <section>
      <header>
        <h2>"Thank you. Your reference has been sent."</h2>
        if not question.is_closed { <button on.click={on.revise()}>"Revise it"</button> }
      </header>
      <OwnReference reference={reference}/>
    </section>
    :declined(reason) => <section>
      <header>
        <h2>"You declined to give a reference."</h2>
        if not question.is_closed {
          <button on.click={on.revise()}>"Give one after all"</button>
        }
      </header>
      if not reason.is_blank() { <blockquote>{reason}</blockquote> }
    </section>
  }
}

view OwnReference(reference: Reference) {
  <dl class="facts">
    <dt>"You worked together"</dt>
    <dd>{reference.dates.period().label_with_length()}</dd>
    <dt>"You were their"</dt>
    <dd>{reference.relationship.label}</dd>
    <dt>"Your rating"</dt>
    <dd><RatingDots rating={reference.rating}/></dd>
  </dl>
  if not reference.comment.is_blank() { <blockquote>{reference.comment}</blockquote> }
}
