// The diagram: the sea, the islands, and the traffic on each link during the outage that's shown.
import viewport
import extra/zoomable { Zoomable }
import ../rules/plan { chart_height, chart_width }
import ../rules/routing { followed_flows }
import ../state/drawing
import ../state/selection
import ../state/viewing
import ../words/names { link_name }
import ./geometry { courses_of, has_name_above, point_of }
import ./handle { Handle, point_under }
import ./links { LinkLine, LinkTag }
import ./notice { Notice }
import ./places { Island, MastMark, RouterMark, Tether }
import ./readings { is_stranded, pick_out, read_loads }

live plan = drawing.plan

// A phone shows the whole chart very small, so what has to be read is drawn larger.
live tag_scale = if viewport.width < 680 { 1.3 } else { 1.0 }
live courses = courses_of(@plan, tag_scale: @tag_scale)
live loads = read_loads(viewing.plan, viewing.routing, viewing.ordinary)

live readings = match viewing.followed {
  some(demand) => pick_out(@loads, followed_flows(viewing.plan, viewing.outage, demand))
  none => @loads
}

pub view Chart() {
  <div class="sea">
    <Notice/>
    <Zoomable label="Chart" fills={true} most={4.0}>
      <svg
        id="chart"
        viewBox="0 0 {chart_width} {chart_height}"
        role="presentation"
        class.placing={drawing.tool != :select}
        on.click={
          if event.target_is_self and point_under(event) is some(at) { drawing.click_sea(at) }
        }
        on.pointermove={
          if drawing.is_following_pointer and point_under(event) is some(at) {
            drawing.move_pointer(event.id, at)
          }
        }
        on.pointerup={drawing.release(event.id)}
        on.pointercancel={drawing.drop_grip()}
      >
        for i, router in @plan.routers key i { <Island router={router}/> }
        <Links/>
        if drawing.link_start is some(start) and drawing.loose_end is some(end) {
          <path class="loose" d="M{point_of(@plan.routers[start].spot).pair()} L{end.pair()}"/>
        }
        <Masts/>
        <Routers/>
      </svg>
    </Zoomable>
  </div>
}

view Links() {
  for i, link in @plan.links key i {
    is_lit = selection.chosen == some(:link(i)) or viewing.preview?.link == i
    <LinkLine
      link={link}
      curve={@courses[i].curve}
      reading={@readings[i]}
      is_lit={is_lit}
      on.click={selection.choose(:link(i))}
    />
    for j, mast in link.masts key j {
      <Tether mast={@plan.masts[mast]} curve={@courses[i].curve}/>
    }
  }
  for i, link in @plan.links key i {
    <Handle
      thing={:link(i)}
      aria-label="{link_name(@plan, i)}, cost {link.cost}, {@readings[i].figure}"
    >
      <LinkTag link={link} at={@courses[i].tag} scale={@tag_scale} reading={@readings[i]}/>
    </Handle>
  }
}

view Masts() {
  for i, mast in @plan.masts key i {
    <Handle thing={:mast(i)} aria-label="{mast.name}">
      <MastMark mast={mast} is_down={viewing.outage == :mast(i)}/>
    </Handle>
  }
}

view Routers() {
  for i, router in @plan.routers key i {
    <Handle thing={:router(i)} aria-label="Router {router.name}">
      <RouterMark
        router={router}
        has_name_above={has_name_above(@plan, i)}
        is_cut_off={is_stranded(@plan, viewing.routing, i)}
      />
    </Handle>
  }
}
