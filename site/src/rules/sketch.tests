// Short ways to write a plan in a test, and the plans that several files use.
import ./paths { Lane, Network }
import ./plan {
  Cost, Demand, Link, Growth, Limit, Mast, Mbps, Outlook, Plan, Router, Spot, Upgrade, YearsAhead,
}

pub fn microwave(
  a: Size,
  b: Size,
  cost: Cost,
  capacity: Mbps = 100,
  masts: List<Size> = [],
) -> Link {
  Link { a, b, medium: :microwave, capacity, cost, masts }
}

pub fn cable(a: Size, b: Size, cost: Cost, capacity: Mbps = 100) -> Link {
  Link { a, b, medium: :undersea, capacity, cost }
}

pub fn satellite(a: Size, b: Size, cost: Cost, capacity: Mbps = 100) -> Link {
  Link { a, b, medium: :satellite, capacity, cost }
}

pub fn upgraded(before: Link, year: YearsAhead, capacity: Mbps) -> Link {
  Link { ..before, upgrade: Upgrade { year, capacity } }
}

pub fn demand(from: Size, to: Size, mbps: Mbps, growth: Growth? = none) -> Demand {
  Demand { from, to, mbps, growth }
}

// The routers are named A, B, C and so on, and stand in rows of three.
pub fn sketch(
  router_count: Size,
  links: [Link],
  demands: [Demand],
  mast_count: Size = 0,
  outlook: Outlook = Outlook {},
) -> Plan {
  var plan = Plan()
  plan.set_outlook(outlook)
  for i in 0..router_count {
    spot = Spot { x: 200 + i % 3 * 300, y: 150 + i / 3 % 3 * 200 }
    plan.add_router(Router { name: "{Char(u8(65 + i))}", spot })
  }

  for i in 0..mast_count {
    plan.add_mast(Mast { name: "Mast {i + 1}", spot: Spot { x: 100 + i * 40, y: 60 } })
  }

  for each in links { plan.add_link(each) }
  for each in demands { plan.set_demand(each) }
  plan
}

// The traffic is 64, 80, 100 and 125.
pub fn one_link(only: Link) -> Plan {
  sketch(2, [only], [demand(0, 1, 64)], outlook: Outlook { growth: 25, years: 3 })
}

// Growing traffic on a cable, beside a dearer microwave that has 1,000 Mb/s from its upgrade on.
pub fn with_microwave(capacity: Mbps, upgrade_year: YearsAhead) -> Plan {
  links = [cable(0, 1, 1), upgraded(microwave(0, 1, 2, capacity: capacity), upgrade_year, 1000)]
  sketch(2, links, [demand(0, 1, 90)], outlook: Outlook { growth: 20 })
}

// A plan as it was saved before there were forecasts.
pub const older_plan_json =
  `{"routers":[{"name":"A","spot":{"x":200,"y":150}},{"name":"B","spot":{"x":500,"y":150}}],`
    + `"masts":[],"links":[{"a":0,"b":1,"medium":"undersea","capacity":100,"cost":5,"masts":[]},`
    + `{"a":0,"b":1,"medium":"microwave","capacity":100,"cost":6,"masts":[]}],`
    + `"demands":[{"from":0,"to":1,"mbps":70}]}`

// Each hop is a lane's two ends and its cost, with no lane back.
pub fn one_way(router_count: Size, hops: [(Size, Size, Cost)]) -> Network {
  Network { router_count, lanes: hops.map(((from, to, cost)) => Lane { id: 0, from, to, cost }) }
}

// Few routers and few costs, so that generated plans often have ties, shared masts and islands that
// are cut off.
pub type Few = Int where 0 <= it <= 5
pub type Small = Int where 1 <= it <= 4

pub data DrawnLink {
  a: Few,
  b: Few,
  cost: Small,
  size: Small,
  on_first_mast: Bool,
  on_second_mast: Bool,
}

pub data DrawnDemand { from: Few, to: Few, size: Small }

pub fn drawn_plan(links: [DrawnLink], demands: [DrawnDemand]) -> Plan {
  var plan = sketch(6, [], [], mast_count: 2)
  for each in links {
    if each.a == each.b or plan.links.size == 10 { continue }
    plan.add_link(microwave(each.a, each.b, each.cost, capacity: each.size * 25))
    plan.set_on_mast(plan.links.size - 1, 0, each.on_first_mast)
    plan.set_on_mast(plan.links.size - 1, 1, each.on_second_mast)
  }

  for each in demands {
    if each.from != each.to { plan.set_demand(demand(each.from, each.to, each.size * 23)) }
  }

  plan
}

// The first links get these upgrades, and the first demands these growths.
pub data DrawnYears {
  growth: Growth,
  years: Small,
  limit: Limit,
  upgrades: List<DrawnUpgrade?>,
  growths: List<Growth?>,
}

pub data DrawnUpgrade { year: Small, size: Small }

pub fn growing_plan(links: [DrawnLink], demands: [DrawnDemand], drawn: DrawnYears) -> Plan {
  var plan = drawn_plan(links, demands)
  plan.set_outlook(Outlook { growth: drawn.growth, years: drawn.years, limit: drawn.limit })
  for i, each in drawn.upgrades.first_items(plan.links.size) {
    plan.set_upgrade(i, each.map(it => Upgrade { year: it.year, capacity: it.size.pow(3) * 25 }))
  }

  for i, growth in drawn.growths.first_items(plan.demands.size) {
    plan.set_demand(Demand { ..plan.demands[i], growth })
  }

  plan
}
