// What the chart says about each link and router.
import ../rules/flows { Parts }
import ../rules/plan { Plan }
import ../rules/routing { Routing }
import ../rules/study { fullness_of, link_fullness }
import ../words { Level, level_of, mbps, percent }

// `figure` goes on a link's tag, and `note` goes under it.
pub data Reading {
  figure: Text,
  note: Text = "",
  level: Level = :idle,
  forward: Level = :idle,
  back: Level = :idle,
  is_down: Bool = false,
}

pub fn read_loads(plan: Plan, routing: Routing, ordinary: Routing) -> List<Reading> {
  List.filled_by(plan.links.size, link => read_load(plan, routing, ordinary, link))
}

fn read_load(plan: Plan, routing: Routing, ordinary: Routing, link: Size) -> Reading {
  if routing.outage.takes_down(plan, link) { return Reading { figure: "out", is_down: true } }

  (forward, back) = (2 * link, 2 * link + 1)
  fuller = if routing.loads[back] > routing.loads[forward] { back } else { forward }
  gain = routing.loads[fuller] - ordinary.loads[fuller]
  capacity = plan.links[link].capacity
  fullness = link_fullness(plan, routing, link)
  Reading {
    figure: percent(fullness),
    note: if gain > 0 { "+{mbps(gain)} Mb/s" } else { "" },
    level: level_of(fullness),
    forward: level_of(fullness_of(routing.loads[forward], capacity)),
    back: level_of(fullness_of(routing.loads[back], capacity)),
  }
}

// Whether a router has traffic to send or receive, and all of it is cut off.
pub fn is_stranded(plan: Plan, routing: Routing, router: Size) -> Bool {
  lost = routing.cut_off.count(demand => demand.touches(router))
  lost > 0 and lost == plan.demands.count(demand => demand.touches(router))
}
