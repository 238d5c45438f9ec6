// A recruiter's list of checks.
import ../../src/checks
import ./layout { Field, NarrowPage }

view ChecksScreen() at "/checks" in NarrowPage {
  live listed = await Server.checks.list()

  <h1>"Checks"</h1>
  <ul class="list">
    for row in @listed { <li>"{row.candidate}, for {row.vacancy}"</li> }
  </ul>
  <form
    on.submit={
      _ = await Server.checks.open(form)
      form.reset()
    }
  >
    <Field label="Candidate's name" name="candidate.name" required/>
    <Field label="Candidate's email" name="candidate.email" type="email" required/>
    <Field label="Applying for" name="vacancy" required/>
    <button class="primary">"Open the check"</button>
  </form>
}
