// Short ways to write a plan in a test.
import ./plan { Cost, Demand, Link, Mast, Mbps, Plan, Router, Spot }

pub fn link(a: Size, b: Size, cost: Cost, capacity: Mbps = 100, masts: List<Size> = []) -> Link {
  Link { a, b, medium: :microwave, capacity, cost, masts }
}

pub fn demand(from: Size, to: Size, mbps: Mbps) -> Demand { Demand { from, to, mbps } }

// The routers are named A, B, C and so on, and stand in rows of three.
pub fn sketch(router_count: Size, links: [Link], demands: [Demand], mast_count: Size = 0) -> Plan {
  var plan = Plan()
  for i in 0..router_count {
    spot = Spot { x: 200 + i % 3 * 300, y: 150 + i / 3 % 3 * 200 }
    plan.add_router(Router { name: "{Char(u8(65 + i))}", spot })
  }

  for i in 0..mast_count {
    plan.add_mast(Mast { name: "Mast {i + 1}", spot: Spot { x: 100 + i * 40, y: 60 } })
  }

  for each in links { plan.add_link(each) }
  for each in demands { plan.set_demand(each) }
  plan
}
