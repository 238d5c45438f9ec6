// The form in which a recruiter asks a referee about a position.
import calls
import icons { Icon }
import ../../share/months { Period }
import ../../share/words { isolated }
import ../../src/history { Entry }
import ../../src/requests
import ./layout { Field, FormButtons, FormDialog }

pub view AskButton(entry: Entry, gaps: List<Period>) {
  live decision = calls.deciding_on(entry)
  live title = "Ask a referee about {isolated(entry.job.employer)}"
  var is_asking = false

  <button aria-label={@title} on.click={@is_asking = true}>
    <Icon name={icons.user_plus}/>"Ask a referee"
  </button>
  if @is_asking {
    <FormDialog label="New referee" on.close={@is_asking = false}>
      <form
        on.submit={
          _ = await Server.requests.ask(@decision.seen, form)
          @is_asking = false
        }
      >
        <h2>{@title}</h2>
        if not gaps.is_empty() {
          <p class="muted">"Still to cover: {gaps.map(gap => gap.label()).join(", ")}"</p>
        }
        <Field label="Referee's name" name="referee.name" required autocomplete="off" autofocus/>
        <Field
          label="Referee's email"
          name="referee.email"
          type="email"
          required
          autocomplete="off"
        />
        <small class="muted">
          "We'll email them a link. They won't be shown the candidate's dates."
        </small>
        <FormButtons submit="Ask" on.cancel={@is_asking = false}/>
      </form>
    </FormDialog>
  }
}
