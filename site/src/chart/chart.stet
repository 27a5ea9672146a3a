// The diagram: the sea, the islands, and the traffic on each link during the outage that's shown.
import extra/zoomable { Zoomable }
import ../rules/plan { chart_height, chart_width }
import ../rules/routing { trace_demand }
import ../state/viewing
import ./geometry { courses_of, has_name_above }
import ./links { LinkLine, LinkTag }
import ./notice { Notice }
import ./places { Island, MastMark, RouterMark, Tether }
import ./readings { is_stranded, pick_out, read_loads }

pub view Chart() {
  live plan = viewing.plan
  live courses = courses_of(@plan)
  live loads = read_loads(@plan, viewing.routing, viewing.ordinary)
  live readings = match viewing.followed {
    some(demand) => pick_out(@loads, trace_demand(@plan, viewing.outage, demand).flows)
    none => @loads
  }

  <div class="sea">
    <Notice/>
    <Zoomable label="Chart" fills={true} most={4.0}>
      <svg
        id="chart"
        viewBox="0 0 {chart_width} {chart_height}"
        role="group"
        aria-label="The network"
      >
        for i, router in @plan.routers key i { <Island router={router}/> }
        for i, link in @plan.links key i {
          <LinkLine link={link} curve={@courses[i].curve} reading={@readings[i]}/>
          for mast in link.masts {
            <Tether mast={@plan.masts[mast]} curve={@courses[i].curve}/>
          }
        }
        for i, link in @plan.links key i {
          <LinkTag link={link} at={@courses[i].tag} reading={@readings[i]}/>
        }
        for i, mast in @plan.masts key i {
          <MastMark mast={mast} is_down={viewing.outage == :mast(i)}/>
        }
        for i, router in @plan.routers key i {
          <RouterMark
            router={router}
            has_name_above={has_name_above(@plan, i)}
            is_cut_off={is_stranded(@plan, viewing.routing, i)}
          />
        }
      </svg>
    </Zoomable>
  </div>
}
