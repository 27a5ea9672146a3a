// What the chart says about each link and router.
import ../level { Level, level_of }
import ../rules/flows { Flow }
import ../rules/outage { link_of }
import ../rules/plan { Plan }
import ../rules/routing { Routing }
import ../rules/study { fullness_of, link_fullness }
import ../words/figures { mbps, percent }

// `figure` goes on a link's tag, and `note` goes under it.
pub data Reading {
  figure: Text,
  note: Text = "",
  level: Level = :idle,
  forward: Level = :idle,
  back: Level = :idle,
  is_down: Bool = false,
  is_faded: Bool = false,
}

pub fn read_loads(plan: Plan, routing: Routing, ordinary: Routing) -> List<Reading> {
  List.filled_by(plan.links.size, link => read_load(plan, routing, ordinary, link))
}

fn read_load(plan: Plan, routing: Routing, ordinary: Routing, link: Size) -> Reading {
  require link < plan.links.size and routing.loads.size == 2 * plan.links.size
  claim result.is_down == routing.outage.takes_down(plan, link)
  claim if not result.is_down {
    fullness = link_fullness(plan, routing, link)
    result.figure == percent(fullness) and result.level == level_of(fullness)
  }

  // Traffic is drawn moving in each direction that has any.
  claim if not result.is_down {
    (result.forward == :idle) == (routing.loads[2 * link] == 0)
      and (result.back == :idle) == (routing.loads[2 * link + 1] == 0)
  }

  if routing.outage.takes_down(plan, link) { return Reading { figure: "out", is_down: true } }

  (forward, back) = (2 * link, 2 * link + 1)
  fuller = if routing.loads[back] > routing.loads[forward] { back } else { forward }
  gain = routing.loads[fuller] - ordinary.loads[fuller]
  capacity = plan.links[link].capacity
  fullness = link_fullness(plan, routing, link)
  Reading {
    figure: percent(fullness),
    note: if gain > 0 { "+{mbps(gain)} Mb/s" } else { "" },
    level: level_of(fullness),
    forward: level_of(fullness_of(routing.loads[forward], capacity)),
    back: level_of(fullness_of(routing.loads[back], capacity)),
  }
}

// Picks out the links that these flows use, and says how much each takes.
pub fn pick_out(readings: [Reading], flows: [Flow]) -> List<Reading> {
  claim result.size == readings.size
  claim every link, reading in result { is_picked_out(reading, readings[link], link, flows) }
  claim every link, reading in result { is_note_of(reading.note, link, flows) }

  var picked = readings.map(it => Reading {
    ..it,
    note: "",
    forward: :idle,
    back: :idle,
    is_faded: not it.is_down,
  })

  for at, flow in flows {
    invariant picked.size == readings.size
    invariant every link, reading in picked {
      is_picked_out(reading, readings[link], link, flows[..at])
    }

    invariant every link, reading in picked { is_note_of(reading.note, link, flows[..at]) }

    if flow.amount == 0 { continue }
    link = link_of(flow.lane.id)
    edit reading = picked[link]
    reading.note = "{mbps(flow.amount)} Mb/s"
    reading.is_faded = false
    if flow.lane.id == 2 * link {
      reading.forward = readings[link].forward
    } else {
      reading.back = readings[link].back
    }
  }

  picked
}

// A link keeps its figure, and shows traffic in just the directions that these flows take.
pub spec fn is_picked_out(after: Reading, before: Reading, link: Int, flows: [Flow]) -> Bool {
  goes_forward = any flow in flows { flow.amount > 0 and flow.lane.id == 2 * link }
  goes_back = any flow in flows { flow.amount > 0 and flow.lane.id == 2 * link + 1 }
  after == Reading {
    ..before,
    note: after.note,
    forward: if goes_forward { before.forward } else { :idle },
    back: if goes_back { before.back } else { :idle },
    is_faded: not (before.is_down or goes_forward or goes_back),
  }
}

// A link that these flows use says how much one of them takes, and any other says nothing.
pub spec fn is_note_of(note: Str, link: Int, flows: [Flow]) -> Bool {
  if any flow in flows { flow.amount > 0 and link_of(flow.lane.id) == link } {
    any flow in flows {
      flow.amount > 0 and link_of(flow.lane.id) == link and note == "{mbps(flow.amount)} Mb/s"
    }
  } else {
    note == ""
  }
}

// Whether a router has traffic to send or receive, and all of it is cut off.
pub fn is_stranded(plan: Plan, routing: Routing, router: Size) -> Bool {
  lost = routing.cut_off.count(demand => demand.touches(router))
  lost > 0 and lost == plan.demands.count(demand => demand.touches(router))
}
