// The table of checks, with a small timeline in each row.
import locale
import extra/data_table { DataTable }
import ../../share/words { isolated }
import ../../src/overview { Overview, Stage, Summary }
import ./track { CoverageTrack }

pub view ChecksTable(found: Overview) {
  live columns = [
    data_table.column("candidate", "Candidate", cell_class: "wrap", also_shows: ["vacancy"]),
    data_table.column("stage", "Stage", searchable: false),
    data_table.column("percent_covered", "Covered", searchable: false),
    data_table.column("answered", "References", searchable: false),
    data_table.column("disputes", "Disagreements", searchable: false),
    data_table.column("opened_at", "Opened", cell_class: "wide-only", searchable: false),
  ]
  live table = data_table.table(found.summaries, row => row.id, @columns)

  <DataTable table={@table} label="Your checks">
    view cell(row, field) { <Cell found={found} row={row} field={field}/> }
  </DataTable>
}

view Cell(found: Overview, row: Summary, field: Str) {
  match field {
    "candidate" => <div class="candidate">
      <a class="row-link" href="/checks/{row.id}">{isolated(row.candidate)}</a>
      <small class="muted">{isolated(row.vacancy)}</small>
      if row.is_history_changed { <span class="badge warning">"History changed"</span> }
    </div>
    "stage" => <StageStatus stage={row.stage}/>
    "percent_covered" => {
      coverage = found.timelines.get(row.id) else return
      axis = coverage.period else return
      <div class="thumbnail">
        <CoverageTrack axis={axis} coverage={coverage} is_preview={true}/>
        <span class="number">"{row.percent_covered}%"</span>
      </div>
    }
    "answered" => if row.asked > 0 { "{row.answered} of {row.asked}" }
    "disputes" => if row.disputes > 0 { <span class="badge danger">"{row.disputes}"</span> }
    else => "{locale.moment_date(row.opened_at)}"
  }
}

view StageStatus(stage: Stage) {
  match stage {
    :awaiting_history => <span class="status">"Awaiting history"</span>
    :needs_referees => <span class="status warning">"Needs referees"</span>
    :awaiting_replies => <span class="status primary">"Awaiting replies"</span>
    :all_replied => <span class="status success">"All have replied"</span>
    :closed => <span class="status">"Closed"</span>
  }
}
