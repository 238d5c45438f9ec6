// Where a candidate helps to find their referees. None of it is part of their history.
import icons { Icon }
import ../../share/ratings { Relationship }
import ../../share/words { isolated, position_label }
import ../../src/history { Entry, History }
import ../../src/holds
import ../../src/leads { Leads }
import ../../src/names
import ../../src/suggestions
import ./layout { Field, FormButtons, FormDialog }
import ./suggestion_row { SuggestionRow }

pub view OwnLeads(own: History) {
  <section id="leads" class="leads stack">
    <hgroup>
      <h2>"Who could speak for you"</h2>
      <p>
        "Only you and {isolated(own.recruiter)} see this. Nobody is contacted unless {isolated(own.recruiter)} asks them."
      </p>
    </hgroup>
    for entry in own.entries {
      <PositionCard own={own} entry={entry} found={own.leads[entry.id]}/>
    }
  </section>
}

view PositionCard(own: History, entry: Entry, found: Leads) {
  live shown_position = position_label(entry.job.title, entry.job.employer)
  var is_suggesting = false

  <div class="card stack" role="group" aria-label="Referees for {@shown_position}">
    <div class="row">
      <h3>{@shown_position}</h3>
      if found.is_on_hold { <span class="badge warning">"On hold"</span> }
      if not own.is_closed {
        <button
          class="small end"
          aria-label="Suggest someone for {@shown_position}"
          on.click={@is_suggesting = true}
        >
          <Icon name={icons.user_plus}/>"Suggest someone"
        </button>
      }
    </div>
    if found.names == :waiting and not own.is_closed {
      <div class="alert warning row names">
        <p>"{isolated(own.recruiter)} has asked you for names for this position."</p>
        <button
          class="small end"
          aria-label="I have nobody else for {@shown_position}"
          on.click={await Server.names.have_nobody_else(entry.id)}
        >
          "I have nobody else"
        </button>
      </div>
    } else if found.names == :nobody_else {
      <p class="names">"You've told {isolated(own.recruiter)} that you have nobody else."</p>
    }
    if found.suggestions.is_empty() {
      <p class="muted">"You haven't suggested anyone."</p>
    } else {
      <ul class="list">
        for suggested in found.suggestions {
          <SuggestionRow suggested={suggested}>
            if not own.is_closed {
              <button
                class="ghost small"
                aria-label="Remove {suggested.person.name} from {@shown_position}"
                on.click={await Server.suggestions.remove(suggested.id)}
              >
                "Remove"
              </button>
            }
          </SuggestionRow>
        }
      </ul>
    }
    <HoldTick own={own} entry={entry} found={found}/>
    if @is_suggesting {
      <SuggestDialog entry={entry} on.close={@is_suggesting = false}/>
    }
  </div>
}

view HoldTick(own: History, entry: Entry, found: Leads) {
  live is_ticked = Server.holds.set_ticked.pending_for(entry.id)?.is_ticked else found.is_ticked

  <div class="hold">
    <label>
      <input
        type="checkbox"
        checked={@is_ticked}
        disabled={own.is_closed}
        on.change={Server.holds.set_ticked(entry.id, checked)}
      />
      "Don't contact yet"
    </label>
    <small class="muted">
      if found.is_on_hold and not found.is_ticked {
        "This is on hold, since you've ticked another position at {isolated(entry.job.employer)}."
      } else {
        "This stops new requests and reminders about {isolated(entry.job.employer)}."
      }
      " Requests already made can still be answered or withdrawn."
    </small>
  </div>
}

view SuggestDialog(entry: Entry, on.close) {
  <FormDialog label="New suggestion" on.close={on.close()}>
    <form
      on.submit={
        _ = await Server.suggestions.add(entry.id, form)
        await on.close()
      }
    >
      <h2>"Suggest someone for {position_label(entry.job.title, entry.job.employer)}"</h2>
      <Field label="Their name" name="person.name" required autocomplete="off" autofocus/>
      <Field label="Their email" name="person.email" type="email" required autocomplete="off"/>
      <fieldset>
        <legend>"Were they your boss or a colleague?"</legend>
        for relationship in Relationship.all {
          <label>
            <input type="radio" name="relationship" value={relationship.name} required/>
            {relationship.label}
          </label>
        }
      </fieldset>
      <FormButtons submit="Suggest" on.cancel={on.close()}/>
    </form>
  </FormDialog>
}
