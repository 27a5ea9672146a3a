import ./flows { parts_per_mbps }
import ./outage { outages_of }
import ./sketch { DrawnDemand, DrawnLink, demand, drawn_plan, microwave, sketch }

fn loads_in_mbps(plan: Plan, outage: Outage) -> List<Int> {
  route(plan, outage).loads.map(load => load / parts_per_mbps)
}

fn triangle() -> Plan {
  sketch(
    3,
    [microwave(0, 1, 1, masts: [0]), microwave(1, 2, 1), microwave(0, 2, 2, masts: [0])],
    [demand(0, 2, 80), demand(2, 1, 30)],
    mast_count: 1,
  )
}

test "each direction of a link has its own load" {
  expect loads_in_mbps(triangle(), :nothing) == [40, 0, 40, 30, 40, 0]
}

test "a link that fails alone leaves the others on its mast working" {
  expect loads_in_mbps(triangle(), :link(0)) == [0, 0, 0, 30, 80, 0]
}

test "a mast takes all its links with it, and what's cut off is still counted" {
  routing = route(triangle(), :mast(0))
  expect loads_in_mbps(triangle(), :mast(0)) == [0, 0, 0, 30, 0, 0]
  expect routing.routed == 30 * parts_per_mbps and routing.cut_off == [demand(0, 2, 80)]
}

test "a load is rounded to the nearest grain, but never to nothing" {
  expect [0, 1, 499, 1499, 1500].map(sum => rounded(sum)) == [0, 1000, 1000, 1000, 2000]
}

test "traffic that's followed is no more than the load, even where that was rounded down" {
  // An eleventh of this isn't a whole number of grains.
  mbps = each(1..=10)
  plan = sketch(2, List.filled(11, microwave(0, 1, 1)), [demand(0, 1, mbps)])
  loads = route(plan, :nothing).loads
  expect followed_flows(plan, :nothing, demand(0, 1, mbps)).map(flow => flow.amount)
    == List.filled_by(11, i => loads[2 * i])
}

test "an empty plan routes nothing" {
  expect route(Plan(), :nothing) == Routing { outage: :nothing, loads: [], routed: 0, cut_off: [] }
}

// The slow model tries every path that has no loop, and follows each demand by itself, in floats.
data Hop { id: Int, from: Int, to: Int, cost: Int }

fn working_hops(plan: Plan, outage: Outage) -> List<Hop> {
  var hops = List<Hop>()
  for i, each in plan.links {
    if outage == :link(i) or each.masts.any(mast => outage == :mast(mast)) { continue }
    hops.push(Hop { id: i * 2, from: each.a, to: each.b, cost: each.cost })
    hops.push(Hop { id: i * 2 + 1, from: each.b, to: each.a, cost: each.cost })
  }

  hops
}

fn cheapest(hops: [Hop], from: Int, to: Int) -> Int? {
  if from == to { return 0 }
  rest = hops.filter(hop => hop.from != from and hop.to != from)
  hops
    .filter(hop => hop.from == from)
    .filter_map(hop => hop.cost + try cheapest(rest, hop.to, to))
    .min()
}

fn pour(edit loads: List<F64>, hops: [Hop], from: Int, to: Int, mbps: F64) {
  best = cheapest(hops, from, to) else return
  tied = hops.filter(hop => hop.from == from and cheapest(hops, hop.to, to) == best - hop.cost)
  for hop in tied {
    loads[hop.id] += mbps / F64(tied.size)
    pour(edit loads, hops, hop.to, to, mbps / F64(tied.size))
  }
}

test "routing agrees with a slow model" (links: List<DrawnLink>, demands: List<DrawnDemand>) {
  plan = drawn_plan(links, demands)
  for outage in outages_of(plan) {
    hops = working_hops(plan, outage)
    var expected = List.filled(2 * plan.links.size, 0.0)
    for each in plan.demands {
      pour(edit expected, hops, each.from, each.to, F64(each.mbps))
    }

    routing = route(plan, outage)
    for id, load in routing.loads {
      expect (F64(load) / F64(parts_per_mbps) - expected[id]).abs() < 0.000_01
    }

    for each in plan.demands {
      expect routing.cut_off.has(each) == (cheapest(hops, each.from, each.to) is none)
    }
  }
}

test "a demand that's followed goes the model's way, and all of them add up to the loads" (
  links: List<DrawnLink>,
  demands: List<DrawnDemand>,
) {
  plan = drawn_plan(links, demands)
  for outage in outages_of(plan) {
    var totals = List.filled(2 * plan.links.size, 0)
    for each in plan.demands {
      var expected = List.filled(totals.size, 0.0), traced = List.filled(totals.size, 0)
      pour(edit expected, working_hops(plan, outage), each.from, each.to, F64(each.mbps))
      way = trace_demand(plan, outage, each)
      for flow in way.flows { traced[flow.lane.id] += flow.amount }
      expect way.costs[each.from] == cheapest(working_hops(plan, outage), each.from, each.to)
      for id, amount in traced {
        expect (F64(amount) / F64(parts_per_mbps) - expected[id]).abs() < 0.000_01
        totals[id] += amount
      }
    }

    for id, load in route(plan, outage).loads {
      expect F64((load - totals[id]).abs()) / F64(parts_per_mbps) < 0.000_01
    }
  }
}
