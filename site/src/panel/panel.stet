// The column beside the chart.
import ./findings { Findings }

pub view Panel() {
  <aside class="panel" aria-label="Details">
    <div class="contents"><Findings/></div>
  </aside>
}
