// What the recruiter is shown of the candidate's help in finding one position's referees.
import calls
import widgets/toasts
import ../../share/words { isolated, spoken_position_label }
import ../../src/history { Entry }
import ../../src/leads { Leads }
import ../../src/names
import ../../src/requests
import ./suggestion_row { SuggestionRow }

pub view Suggestions(candidate: Str, entry: Entry, found: Leads, may_ask: Bool) {
  live decision = calls.deciding_on(entry)
  live spoken_position = spoken_position_label(entry.job.title, entry.job.employer)

  <div class="leads stack">
    <div class="row">
      <h3>"{isolated(candidate)}'s suggestions"</h3>
      if found.names == :waiting { <span class="badge warning names">"Waiting for names"</span> }
      if may_ask {
        <button
          class="small end"
          aria-label="Ask for names for {@spoken_position}"
          on.click={
            await Server.names.ask(entry.id)
            toasts.show("We're emailing {isolated(candidate)} to ask for names.", kind: :success)
          }
        >
          "Ask for names"
        </button>
      }
    </div>
    if found.names == :nobody_else {
      <p class="names">"{isolated(candidate)} answered “I have nobody else”."</p>
    }
    if found.suggestions.is_empty() {
      <p class="muted">"{isolated(candidate)} hasn't suggested anyone."</p>
    } else {
      <ul class="list">
        for suggested in found.suggestions {
          <SuggestionRow suggested={suggested}>
            if may_ask and not found.is_on_hold {
              <button
                class="small"
                aria-label="Ask {suggested.person.name} about {@spoken_position}"
                on.click={_ = await Server.requests.ask_suggested(@decision.seen, suggested.id)}
              >
                "Ask"
              </button>
            }
          </SuggestionRow>
        }
      </ul>
    }
  </div>
}
