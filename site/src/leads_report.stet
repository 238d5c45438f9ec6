// What the recruiter is shown of the candidate's help in finding one position's referees.
import calls
import ../../src/history { Entry }
import ../../src/leads { Leads }
import ../../src/requests
import ./suggestion_row { SuggestionRow }

pub view Suggestions(candidate: Str, entry: Entry, found: Leads, may_ask: Bool) {
  live decision = calls.deciding_on(entry)
  live name = "{entry.job.title} at {entry.job.employer}"

  <div class="leads stack">
    <h3>"{candidate}'s suggestions"</h3>
    if found.suggestions.is_empty() {
      <p class="muted">"{candidate} hasn't suggested anyone."</p>
    } else {
      <ul class="list">
        for suggested in found.suggestions {
          <SuggestionRow suggested={suggested}>
            if may_ask and not found.is_on_hold {
              <button
                class="small"
                aria-label="Ask {suggested.person.name} about {@name}"
                on.click={_ = await Server.requests.ask_suggested(@decision.seen, suggested.id)}
              >
                "Ask"
              </button>
            }
          </SuggestionRow>
        }
      </ul>
    }
  </div>
}
