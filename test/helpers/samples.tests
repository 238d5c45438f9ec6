// Plain values for the tests. Months are written as in "2021-03".
import calls { Edit }
import email { Email }
import ../../share/months { dates }
import ../../share/ratings { Rating, Relationship }
import ../../share/words { Comment, Contact, Employer, Name }
import ../../src/references
import ../../src/rows { Job, Reference }

// "Ann" has the address ann@example.com, here and in every scene.
pub fn contact(name: Name) -> Contact {
  Contact { name, email: Email.read("{name}@example.com") else panic("not an address") }
}

pub fn job(employer: Employer, start: Str, end: Str) -> Job {
  Job { employer, title: "Designer", dates: dates(start, end) }
}

pub fn reference(
  start: Str,
  end: Str,
  rating: Rating,
  relationship: Relationship = :colleague,
  comment: Comment = "",
) -> Reference {
  Reference { dates: dates(start, end), relationship, rating, comment }
}

// The call that gives a first reference.
pub fn giving(request_id: Str, given: Reference) -> calls.ExportCall<Reference?> {
  Server.references.give(request_id, Edit<Reference?>.of(none, given))
}
