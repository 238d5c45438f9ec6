// The parts that draw months along an axis.
import ../../share/coverage { Coverage, Standing }
import ../../share/months { Period }
import ../../share/ratings { Relationship }

table standing_label(standing: Standing) -> Str {
  :covered           => "Covered"
  :disputed          => "Covered, but referees disagree"
  :gap               => "Nobody can speak for it"
  :between_positions => "Between positions"
}

// One line of a timeline, which is as long as `axis`.
pub view Track(axis: Period, children: view()) {
  <div class="track" style.--months={axis.size()}>children()</div>
}

// Goes in a Track, over the months of `period` that are on its axis. Its label is a tooltip, which
// Tab has to reach unless the same is said elsewhere.
pub view Bar(
  axis: Period,
  period: Period,
  label: Str,
  is_tab_stop: Bool = true,
  children: view(),
  ...div,
) {
  shown = period.overlap(axis) else return

  <div
    class="bar"
    role="img"
    aria-label={label}
    data-tip={label}
    tabindex={if is_tab_stop { 0 }}
    style.--start={shown.first - axis.first}
    style.--size={shown.size()}
    ...
  >
    children()
  </div>
}

// Shows which months are covered, which are gaps and which are disputed.
pub view CoverageTrack(axis: Period, coverage: Coverage, is_preview: Bool = false) {
  <Track axis={axis}>
    for stretch in coverage.stretches key stretch.period.first {
      <Bar
        axis={axis}
        period={stretch.period}
        label="{standing_label(stretch.standing)}: {stretch.period.label_with_length()}"
        is_tab_stop={not is_preview}
        class={stretch.standing.name}
      />
    }
  </Track>
}

pub view Legend(is_brief: Bool = false) {
  <ul class="legend">
    for standing in [Standing.covered, :disputed, :gap] {
      <li><i class={standing.name}></i>{standing_label(standing)}</li>
    }
    if not is_brief {
      <li><i class="between_positions"></i>{standing_label(:between_positions)}</li>
      for relationship in Relationship.all {
        <li><i class={relationship.name}></i>"A {relationship.name}'s months"</li>
      }
      <li><i class="stated"></i>"A referee's months outside the position"</li>
    }
  </ul>
}
