// A field edits today's figure, so this goes with it to say what that is in the year that's shown.
import ../rules/plan { Mbps }
import ../state/timeline
import ../words/names { dated }

pub view YearFigure(mbps: Mbps) {
  if timeline.year > 0 {
    <small class="year-figure">{dated(timeline.year, mbps.with_commas())}</small>
  }
}
