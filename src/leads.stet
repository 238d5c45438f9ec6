// How the search for each position's referees stands. The candidate and their recruiter are sent
// the same, so nothing here may depend on a reply.
import ../share/ratings { Relationship }
import ../share/words { Contact }
import ./rows { NamesAnswer }
import ./state { State }

// `id` is the suggestion's, and `is_asked` says that they have a request about its position.
pub data Suggested { key id: Text, person: Contact, relationship: Relationship, is_asked: Bool }

// The suggestions are oldest first. `names` is none until the recruiter asks for some.
pub data Leads {
  suggestions: List<Suggested>,
  is_ticked: Bool,
  is_on_hold: Bool,
  names: NamesAnswer?,
}

// Each of the check's positions has its own leads, and no other position has any.
pub spec fn are_saved(shown: Map<Text, Leads>, db: State, check_id: Str) -> Bool {
  every id: Text {
    if db.positions.row(id)?.check_id == check_id {
      shown.get(id) is some(own) and own.is_saved_for(db, check_id, id)
    } else {
      not shown.has(id)
    }
  }
}

spec fn Leads.is_saved_for(self, db: State, check_id: Str, position_id: Str) -> Bool {
  @is_ticked == (db.ticks.row((check_id, position_id)) is not none)
    and @is_on_hold == db.is_on_hold(position_id)
    and @names == db.names_wanted.row((check_id, position_id))?.answer
    and (every it in @suggestions {
      db.suggestions.row(it.id) is some(saved)
        and saved.position_id == position_id
        and saved.person == it.person
        and saved.relationship == it.relationship
    })
    and (every id: Text {
      if db.suggestions.row(id)?.position_id == position_id {
        any it in @suggestions { it.id == id }
      }
    })
}

// By position id.
pub fn in_check(db: State, check_id: Str) -> Map<Text, Leads> {
  claim are_saved(result, db, check_id)

  position_ids = db.positions.all_with_key(it => it.check, check_id).keys()
  var found = Map<Text, Leads>()
  for at, id in position_ids {
    invariant every key: Text { found.has(key) == position_ids[..at].has(key) }
    invariant every key, own in found { own.is_saved_for(db, check_id, key) }

    found[id] = of_position(db, check_id, id)
  }

  found
}

fn of_position(db: State, check_id: Str, id: Str) -> Leads {
  claim result.is_saved_for(db, check_id, id)

  Leads {
    suggestions: suggested_for(db, id),
    is_ticked: db.ticks.has((check_id, id)),
    is_on_hold: db.is_on_hold(id),
    names: db.names_wanted.get((check_id, id))?.answer,
  }
}

fn suggested_for(db: State, position_id: Str) -> List<Suggested> {
  saved = db.suggestions.all_with_key(it => it.position, position_id).to_list()
  saved.map(((id, suggestion)) => Suggested {
    id,
    person: suggestion.person,
    relationship: suggestion.relationship,
    is_asked: db.has_request(position_id, suggestion.person.email),
  })
}
