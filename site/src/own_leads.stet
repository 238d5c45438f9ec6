// Where a candidate helps to find their referees. None of it is part of their history.
import icons { Icon }
import ../../share/ratings { Relationship }
import ../../src/history { Entry, History }
import ../../src/leads { Leads }
import ../../src/suggestions
import ./layout { Field, FormButtons, FormDialog }
import ./suggestion_row { SuggestionRow }

pub view OwnLeads(own: History) {
  <section class="leads stack">
    <hgroup>
      <h2>"Who could speak for you"</h2>
      <p>
        "Only you and {own.recruiter} see this. Nobody is contacted unless {own.recruiter} asks them."
      </p>
    </hgroup>
    for entry in own.entries {
      found = own.leads.get(entry.id) else continue
      <PositionCard own={own} entry={entry} found={found}/>
    }
  </section>
}

view PositionCard(own: History, entry: Entry, found: Leads) {
  live name = "{entry.job.title} at {entry.job.employer}"
  var is_suggesting = false

  <div class="card stack" role="group" aria-label="Referees for {@name}">
    <div class="row">
      <h3>{@name}</h3>
      if not own.is_closed {
        <button
          class="small end"
          aria-label="Suggest someone for {@name}"
          on.click={@is_suggesting = true}
        >
          <Icon name={icons.user_plus}/>"Suggest someone"
        </button>
      }
    </div>
    if found.suggestions.is_empty() {
      <p class="muted">"You haven't suggested anyone."</p>
    } else {
      <ul class="list">
        for suggested in found.suggestions {
          <SuggestionRow suggested={suggested}>
            if not own.is_closed {
              <button
                class="ghost small"
                aria-label="Remove {suggested.person.name} from {@name}"
                on.click={await Server.suggestions.remove(suggested.id)}
              >
                "Remove"
              </button>
            }
          </SuggestionRow>
        }
      </ul>
    }
    if @is_suggesting {
      <SuggestDialog position_id={entry.id} position={@name} on.close={@is_suggesting = false}/>
    }
  </div>
}

view SuggestDialog(position_id: Text, position: Str, on.close) {
  <FormDialog label="New suggestion" on.close={on.close()}>
    <form
      on.submit={
        _ = await Server.suggestions.add(position_id, form)
        await on.close()
      }
    >
      <h2>"Suggest someone for {position}"</h2>
      <Field label="Their name" name="person.name" required autocomplete="off" autofocus/>
      <Field label="Their email" name="person.email" type="email" required autocomplete="off"/>
      <fieldset>
        <legend>"Were they your boss or a colleague?"</legend>
        for relationship in Relationship.all {
          <label>
            <input type="radio" name="relationship" value={relationship.name} required/>
            {relationship.label}
          </label>
        }
      </fieldset>
      <FormButtons submit="Suggest" on.cancel={on.close()}/>
    </form>
  </FormDialog>
}
