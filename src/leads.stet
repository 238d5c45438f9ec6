// How the search for each position's referees stands. The candidate and their recruiter are sent
// the same, so nothing here may depend on a reply.
import ../share/ratings { Relationship }
import ../share/words { Contact }
import ./rows { NamesAnswer }
import ./state { State }

// `id` is the suggestion's, and `is_asked` says that they have a request about its position.
pub data Suggested { key id: Text, person: Contact, relationship: Relationship, is_asked: Bool }

// The suggestions are oldest first. `names` is none until the recruiter asks for some.
pub data Leads {
  suggestions: List<Suggested>,
  is_ticked: Bool,
  is_on_hold: Bool,
  names: NamesAnswer?,
}

// By position id.
pub fn in_check(db: State, check_id: Str) -> Map<Text, Leads> {
  position_ids = db.positions.all_with_key(it => it.check, check_id).keys()
  Map.of(position_ids, id => (id, of_position(db, check_id, id)))
}

fn of_position(db: State, check_id: Str, id: Str) -> Leads {
  Leads {
    suggestions: suggested_for(db, id),
    is_ticked: db.ticks.has((check_id, id)),
    is_on_hold: db.is_on_hold(id),
    names: db.names_wanted.get((check_id, id))?.answer,
  }
}

fn suggested_for(db: State, position_id: Str) -> List<Suggested> {
  saved = db.suggestions.all_with_key(it => it.position, position_id).to_list()
  saved.map(((id, suggestion)) => Suggested {
    id,
    person: suggestion.person,
    relationship: suggestion.relationship,
    is_asked: db.has_request(position_id, suggestion.person.email),
  })
}
