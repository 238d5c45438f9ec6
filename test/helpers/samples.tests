// Plain values for the tests. Months are written as in "2021-03".
import calls { Edit }
import email { Email }
import ../../share/months { dates }
import ../../share/ratings { Rating, Relationship }
import ../../share/words { Comment, Contact, Employer, JobTitle, Name }
import ../../src/references
import ../../src/rows { Job, Reference }

// "Ann" has the address ann@example.com, here and in every scene.
pub fn contact(name: Name) -> Contact {
  Contact { name, email: Email.read("{name}@example.com") else panic("not an address") }
}

pub fn job(employer: Employer, start: Str, end: Str, title: JobTitle = "Designer") -> Job {
  Job { employer, title, dates: dates(start, end) }
}

// For a test that needs only one position.
pub const designer = job("Acme", "2020-01", "2020-12")

// A career of 36, 24 and 12 months. The last two have the same employer, as far as a hold goes.
pub const analyst = job("Acme", "2018-01", "2020-12", title: "Analyst")
pub const cook = job("Cedar", "2021-01", "2022-12", title: "Cook")
pub const chef = job("CEDAR", "2023-01", "2023-12", title: "Chef")

// The position in `scenes.under_way` that nobody covers.
pub const harbor = job("Harbor Bank", "2015-09", "2017-08", title: "Junior Designer")

pub fn reference(
  start: Str,
  end: Str,
  rating: Rating,
  relationship: Relationship = :colleague,
  comment: Comment = "",
) -> Reference {
  Reference { dates: dates(start, end), relationship, rating, comment }
}

// The call that gives a first reference.
pub fn giving(request_id: Str, given: Reference) -> calls.ExportCall<Reference?> {
  Server.references.give(request_id, Edit<Reference?>.of(none, given))
}
