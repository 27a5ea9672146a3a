// The diagram: the sea, the islands, and the traffic on each link during the outage that's shown.
import extra/zoomable { Zoomable }
import ../rules/plan { chart_height, chart_width }
import ../rules/routing { trace_demand }
import ../state/selection { Thing }
import ../state/viewing
import ../words { link_name }
import ./geometry { courses_of, has_name_above }
import ./links { LinkLine, LinkTag }
import ./notice { Notice }
import ./places { Island, MastMark, RouterMark, Tether }
import ./readings { is_stranded, pick_out, read_loads }

live plan = viewing.plan
live courses = courses_of(@plan)
live loads = read_loads(@plan, viewing.routing, viewing.ordinary)

live readings = match viewing.followed {
  some(demand) => pick_out(@loads, trace_demand(@plan, viewing.outage, demand).flows)
  none => @loads
}

pub view Chart() {
  <div class="sea">
    <Notice/>
    <Zoomable label="Chart" fills={true} most={4.0}>
      <svg
        id="chart"
        viewBox="0 0 {chart_width} {chart_height}"
        role="group"
        aria-label="The network"
        on.click={if event.target_is_self { selection.clear() }}
      >
        for i, router in @plan.routers key i { <Island router={router}/> }
        <Links/>
        <Masts/>
        <Routers/>
      </svg>
    </Zoomable>
  </div>
}

view Links() {
  for i, link in @plan.links key i {
    is_lit = selection.chosen == some(:link(i)) or viewing.trial?.link == i
    <LinkLine
      link={link}
      curve={@courses[i].curve}
      reading={@readings[i]}
      is_lit={is_lit}
      on.click={selection.choose(:link(i))}
    />
    for mast in link.masts {
      <Tether mast={@plan.masts[mast]} curve={@courses[i].curve}/>
    }
  }
  for i, link in @plan.links key i {
    <Handle
      thing={:link(i)}
      aria-label="{link_name(@plan, i)}, cost {link.cost}, {@readings[i].figure}"
    >
      <LinkTag link={link} at={@courses[i].tag} reading={@readings[i]}/>
    </Handle>
  }
}

view Masts() {
  for i, mast in @plan.masts key i {
    <Handle thing={:mast(i)} aria-label="{mast.name}">
      <MastMark mast={mast} is_down={viewing.outage == :mast(i)}/>
    </Handle>
  }
}

view Routers() {
  for i, router in @plan.routers key i {
    <Handle thing={:router(i)} aria-label="Router {router.name}">
      <RouterMark
        router={router}
        has_name_above={has_name_above(@plan, i)}
        is_cut_off={is_stranded(@plan, viewing.routing, i)}
      />
    </Handle>
  }
}

// Makes something on the chart a button, for the pointer and the keyboard.
view Handle(thing: Thing, children: view(), ...g) {
  <g
    class="handle"
    role="button"
    tabindex="0"
    aria-pressed={selection.chosen == thing}
    on.click={selection.choose(thing)}
    on.keydown.enter={selection.choose(thing)}
    on.keydown.space.prevent={selection.choose(thing)}
    ...
  >
    children()
  </g>
}
