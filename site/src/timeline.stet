// A candidate's history, with each referee's firsthand knowledge laid along it.
import ../../share/coverage { Coverage }
import ../../share/months { Period }
import ../../share/ratings { rating_label }
import ../../share/words { isolated, spoken_position_label }
import ../../src/report { PositionReport, RefereeReport, Report }
import ../../src/rows { Reference }
import ./track { Bar, CoverageTrack, Legend, Track }

const max_year_labels = 14

pub view Timeline(report: Report) {
  axis = axis_for(report) else return

  <figure class="card timeline" aria-label="Timeline" style.--years={axis.size() / 12}>
    <Years axis={axis}/>
    <div class="lane whole">
      <div class="name"><strong>"Whole history"</strong><Share coverage={report.coverage}/></div>
      <div class="plot"><CoverageTrack axis={axis} coverage={report.coverage}/></div>
    </div>
    for position in report.positions key position.entry.id {
      <PositionLanes axis={axis} position={position}/>
    }
    <figcaption><Legend/></figcaption>
  </figure>
}

// Whole years, around the history and up to a year more of the referees' dates. A referee who is
// out by decades would otherwise squeeze everything else into a corner.
fn axis_for(report: Report) -> Period? {
  worked = try report.coverage.period
  var first: Int = worked.first, last: Int = worked.last
  for referee in report.positions.flat_map(position => position.referees) {
    :given(reference, _) = referee.reply else continue
    first = min(first, max(reference.dates.period().first, worked.first - 12))
    last = max(last, min(reference.dates.period().last, worked.last + 12))
  }

  Period { first: first / 12 * 12, last: last / 12 * 12 + 11 }
}

view Years(axis: Period) {
  step = (axis.size() / 12).ceil_div(max_year_labels)

  <div class="lane" aria-hidden="true">
    <div class="years" style.--step={step}>
      for year in axis.first / 12..=axis.last / 12 by step { <span>"{year}"</span> }
    </div>
  </div>
}

view Share(coverage: Coverage) {
  <small class="share">
    "{coverage.covered} of {coverage.worked.with_noun("month", "months")}"
  </small>
}

view PositionLanes(axis: Period, position: PositionReport) {
  job = position.entry.job

  <div class="position" role="group" aria-label={spoken_position_label(job.title, job.employer)}>
    <div class="lane">
      <div class="name">
        <div>
          <strong>{isolated(job.employer)}</strong>
          <small class="title">{isolated(job.title)}</small>
        </div>
        <Share coverage={position.coverage}/>
      </div>
      <div class="plot"><CoverageTrack axis={axis} coverage={position.coverage}/></div>
    </div>
    for referee in position.referees {
      <RefereeLane axis={axis} held={job.dates.period()} referee={referee}/>
    }
  </div>
}

// `held` is when the candidate held the position.
view RefereeLane(axis: Period, held: Period, referee: RefereeReport) {
  <div class="lane referee">
    <div class="name">
      <span>{isolated(referee.contact.name)}</span>
      match referee.reply {
        :waiting => <small>"No reply yet"</small>
        :declined(_) => <small>"Declined"</small>
        :given(reference, _) => <small>
          "{reference.relationship.label}, rates {reference.rating}"
        </small>
      }
    </div>
    <div class="plot">
      if referee.reply is :given(reference, _) {
        <ReferenceTrack axis={axis} held={held} name={referee.contact.name} reference={reference}/>
      }
    </div>
  </div>
}

// The stated dates are drawn as an outline, and the part of them that counts is filled in.
view ReferenceTrack(axis: Period, held: Period, name: Str, reference: Reference) {
  stated = reference.dates.period()

  <Track axis={axis}>
    if stated.overlap(held) != stated {
      <Bar
        axis={axis}
        period={stated}
        class="stated"
        label="{isolated(name)} says {stated.label()}"
      />
    }
    if stated.overlap(held) is some(counted) {
      <Bar
        axis={axis}
        period={counted}
        class="counted {reference.relationship.name}"
        label="{isolated(name)} speaks for {counted.label()}"
      >
        <span class="score">"{reference.rating}"</span>
        <span class="word">{rating_label(reference.rating)}</span>
      </Bar>
    }
    if stated.overlap(axis) is none { <small>"Off the chart: {stated.label()}"</small> }
  </Track>
}
