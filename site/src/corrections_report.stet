// What the recruiter is shown of the changes to a history since it was first sent.
import ../../share/words { position_label }
import ../../src/corrections { Correction }
import ../../src/rows { Job }

pub view ChangedFinding(corrections: List<Correction>) {
  sent = corrections.count(it => it.is_sent)
  counted = sent.with_noun("correction", "corrections")

  <p class="alert warning changed">
    <strong>"The history was changed after it was sent."</strong>
    " "
    <a href="#corrections">
      if sent == 0 {
        "See the changes not yet sent"
      } else if sent < corrections.size {
        "See {counted}, and changes not yet sent"
      } else {
        "See {counted}"
      }
    </a>
  </p>
}

pub view CorrectionsSection(corrections: List<Correction>) {
  <section id="corrections" aria-label="Corrections">
    <hgroup>
      <h2>"Corrections"</h2>
      <p>"Oldest first. The rest of this report goes by the present history alone."</p>
    </hgroup>
    for i, correction in corrections key i {
      <div class="correction">
        <h3>
          if correction.is_sent { "Correction {i + 1}" } else { "Not yet sent" }
        </h3>
        <dl>
          for j, it in correction.changed key j {
            <JobLine label="Changed from" job={it.before}/>
            <JobLine label="into" job={it.after}/>
          }
          for j, job in correction.removed key j { <JobLine label="Removed" job={job}/> }
          for j, job in correction.added key j { <JobLine label="Added" job={job}/> }
        </dl>
      </div>
    }
  </section>
}

view JobLine(label: Str, job: Job) {
  <dt>{label}</dt>
  <dd>"{position_label(job.title, job.employer)}, " <span>{job.dates.period().label()}</span></dd>
}
