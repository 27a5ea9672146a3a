// Above the chart: which year and outage it shows, and the totals, which always add up.
import ../level { level_of }
import ../rules/flows { parts_of }
import ../rules/study { outage_fullness }
import ../state/timeline
import ../state/viewing
import ../words/figures { mbps, percent }
import ../words/names { dated, outage_name }
import ../words/sentences { outcome }

pub view Headline() {
  live cut_off = viewing.routing.cut_off.sum(parts_of)
  live fullest = outage_fullness(viewing.plan, viewing.routing)

  <header id="chart-top" class="headline">
    <div class="story" role="status">
      <h2>{dated(timeline.year, outage_name(viewing.plan, viewing.outage))}</h2>
      <p>{outcome(viewing.plan, viewing.routing)}</p>
    </div>
    <dl class="totals">
      <div>
        <dt>"Offered"</dt>
        <dd>"{mbps(viewing.plan.demands.sum(parts_of))} "<small>"Mb/s"</small></dd>
      </div>
      <div><dt>"Routed"</dt><dd>{mbps(viewing.routing.routed)}</dd></div>
      <div class.lost={@cut_off > 0}><dt>"Cut off"</dt><dd>{mbps(@cut_off)}</dd></div>
      <div class="level-{level_of(@fullest).name}">
        <dt>"Fullest link"</dt><dd>{percent(@fullest)}</dd>
      </div>
    </dl>
  </header>
}
