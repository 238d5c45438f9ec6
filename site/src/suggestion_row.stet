// A suggested person, as the candidate and the recruiter both see them.
import ../../share/words { isolated }
import ../../src/leads { Suggested }

// `children` are what can be done until the person is asked.
pub view SuggestionRow(suggested: Suggested, children: view()) {
  <li class="suggestion">
    <div>
      <strong>{isolated(suggested.person.name)}</strong>
      <small>"{suggested.relationship.label} · {suggested.person.email}"</small>
    </div>
    if suggested.is_asked { <span class="badge">"Asked"</span> } else { children() }
  </li>
}
