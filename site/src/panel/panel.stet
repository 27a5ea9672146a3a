// The column beside the chart.
import widgets/tabs
import ../state/document
import ../state/selection
import ../state/viewing
import ./findings { Findings }
import ./inspector { Inspector }
import ./link_table { LinkTable }
import ./outlook { OutlookFields }
import ./to_buy { ToBuy }
import ./traffic { Traffic }

table Section | label: Str {
  findings    | "Findings"
  links       | "Links"
  traffic     | "Traffic"
  to_buy      | "To buy"
}

var section = Section.findings

pub view Panel() {
  <aside class="panel" aria-label="Details">
    if selection.chosen is some(thing) {
      <Inspector key={thing} plan={viewing.plan} thing={thing}/>
    }
    <tabs.Tabs
      id="sections"
      aria-label="Sections"
      items={Section.all}
      selected={@section}
      on.select={@section = value}
    >
      view label(tab) { {tab.label} }
    </tabs.Tabs>
    <tabs.Panel id="sections" class="contents">
      match @section {
        :findings => <Findings/>
        :links => <LinkTable/>
        :traffic => <Traffic/>
        :to_buy => {
          <OutlookFields outlook={document.plan.outlook}/>
          <ToBuy/>
        }
      }
    </tabs.Panel>
  </aside>
}
