// The forms in which a referee gives a reference or declines to.
import drafts
import editing { Draft }
import ../../share/ratings { Relationship, rating_label }
import ../../share/words { isolated }
import ../../src/references
import ../../src/rows { Reference }
import ./dates_fields { DatesFields }
import ./layout { FormButtons, FormDialog }

// What's been entered is kept on the device under this name, apart for each request's screen.
const draft_name = "reference"

// Whether the screen that's open has an unsent reference.
pub fn has_draft() -> Bool { drafts.exists(draft_name) }

// Stet can't discard a draft by its name, so this goes by the address of the request's screen. It
// doesn't ask the router for that, since the referee may have left before a decline is saved.
pub fn discard_draft(request_id: Str) {
  for draft in drafts.all.filter(it => it.path == "/references/{request_id}") {
    drafts.discard(draft)
  }
}

// `saved` is none until a reference has been given. `children` go beside the button that sends it.
pub view ReferenceForm(id: Text, candidate: Str, saved: Reference?, on.saved, children: view()) {
  var draft = Draft.of(saved)

  <form
    class="card"
    edits={edit @draft}
    key={id}
    on.submit={
      await Server.references.give(id, form)
      await on.saved()
    }
  >
    <fieldset>
      <legend>"When did you work with {isolated(candidate)}?"</legend>
      <small class="muted">"Give only the months that you can speak for firsthand."</small>
      <DatesFields dates={edit @draft.dates} ongoing="We still work together"/>
    </fieldset>
    <fieldset>
      <legend>"Were you their boss or a colleague?"</legend>
      <div class="choices">
        for relationship in Relationship.all {
          <label>
            <input
              type="radio"
              name="relationship"
              value={relationship.name}
              checked={edit @draft.relationship}
            />
            {relationship.label}
          </label>
        }
      </div>
    </fieldset>
    <fieldset>
      <legend>"How do you rate their work?"</legend>
      <div class="choices">
        for rating in 1..=5 {
          <label>
            <input type="radio" name="rating" value="{rating}" checked={edit @draft.rating}/>
            "{rating} {rating_label(rating)}"
          </label>
        }
      </div>
    </fieldset>
    <div>
      <label>
        "Comments (optional)"
        <textarea
          rows="4"
          value={edit @draft.comment}
          placeholder="What did you see them do well, or less well?"
        ></textarea>
      </label>
    </div>
    <drafts.Autosave name={draft_name}/>
    <footer>
      children()
      <button class="primary">"Send reference"</button>
    </footer>
  </form>
}

pub view DeclineDialog(id: Text, recruiter: Str, on.declined, on.close) {
  <FormDialog label="Decline to give a reference" on.close={on.close()}>
    <form
      on.submit={
        await Server.references.decline(id, form)
        await on.declined()
        await on.close()
      }
    >
      <h2>"Decline to give a reference"</h2>
      <p>"Only {isolated(recruiter)} is told. To the candidate, you just haven't answered."</p>
      <div>
        <label>"Reason (optional)" <textarea name="reason" rows="3" autofocus></textarea></label>
      </div>
      <FormButtons submit="Decline" on.cancel={on.close()}/>
    </form>
  </FormDialog>
}
