// The diagram: the sea, the islands, and the traffic on each link during the outage that's shown.
import extra/zoomable { Zoomable }
import ../rules/plan { Plan, chart_height, chart_width }
import ../rules/routing { Routing }
import ../rules/study { fullness_of, link_fullness }
import ../words { level_of, percent }
import ./geometry { Course, courses_of }
import ./links { LinkLine, LinkTag }
import ./places { Island, MastMark, RouterMark, Tether }

pub view Chart(plan: Plan, routing: Routing) {
  live courses = courses_of(plan)

  <div class="sea dark">
    <Zoomable label="Chart" fills={true} most={4.0}>
      <svg
        id="chart"
        viewBox="0 0 {chart_width} {chart_height}"
        role="group"
        aria-label="The network"
      >
        for i, router in plan.routers key i { <Island router={router}/> }
        for i, link in plan.links key i {
          <LinkLine
            link={link}
            curve={@courses[i].curve}
            forward={level_of(fullness_of(routing.loads[2 * i], link.capacity))}
            back={level_of(fullness_of(routing.loads[2 * i + 1], link.capacity))}
            is_down={false}
          />
          for mast in link.masts {
            <Tether mast={plan.masts[mast]} curve={@courses[i].curve}/>
          }
        }
        for i, link in plan.links key i {
          fullness = link_fullness(plan, routing, i)
          <LinkTag
            link={link}
            at={@courses[i].tag}
            reading={percent(fullness)}
            level={level_of(fullness)}
            note=""
            is_down={false}
          />
        }
        for i, mast in plan.masts key i { <MastMark mast={mast} is_down={false}/> }
        for i, router in plan.routers key i { <RouterMark router={router} is_cut_off={false}/> }
      </svg>
    </Zoomable>
  </div>
}
