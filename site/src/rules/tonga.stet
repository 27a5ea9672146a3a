// The plan that the page opens with. The islands are real, and the links and numbers are imagined.
// North is to the right, so that the long chain of islands fits a screen.
import ./plan { Cost, Demand, Link, Mast, Mbps, Medium, Name, Outlook, Plan, Router, Spot }

table Island   | label: Name    | x: Int | y: Int {
  fiji         | "Fiji"         | 400    | 80
  tongatapu    | "Tongatapu"    | 110    | 270
  eua          | "ʻEua"         | 85     | 545
  nomuka       | "Nomuka"       | 330    | 530
  haafeva      | "Haʻafeva"     | 500    | 375
  lifuka       | "Lifuka"       | 690    | 535
  vavau        | "Vavaʻu"       | 730    | 250
  niuatoputapu | "Niuatoputapu" | 905    | 410
  niuafoou     | "Niuafoʻou"    | 905    | 100
}

table Tower | label: Name  | x: Int | y: Int {
  popua     | "Popua mast" | 165    | 455
  kao       | "Kao mast"   | 500    | 515
}

const links = [
  link(:fiji, :tongatapu, :undersea, 2000, cost: 10),
  link(:fiji, :vavau, :undersea, 1500, cost: 25),
  link(:tongatapu, :vavau, :undersea, 1200, cost: 10),
  link(:vavau, :lifuka, :undersea, 400, cost: 20),
  link(:tongatapu, :eua, :microwave, 200, cost: 10, masts: [:popua]),
  link(:tongatapu, :nomuka, :microwave, 200, cost: 10, masts: [:popua]),
  link(:eua, :nomuka, :microwave, 100, cost: 20),
  link(:nomuka, :haafeva, :microwave, 150, cost: 10, masts: [:kao]),
  link(:haafeva, :lifuka, :microwave, 200, cost: 10, masts: [:kao]),
  link(:haafeva, :vavau, :microwave, 100, cost: 20),
  link(:fiji, :tongatapu, :satellite, 400, cost: 30),
  link(:fiji, :niuafoou, :satellite, 50, cost: 40),
  link(:vavau, :niuatoputapu, :satellite, 50, cost: 40),
]

const demands = [
  demand(:fiji, :tongatapu, 800),
  demand(:fiji, :vavau, 240),
  demand(:fiji, :lifuka, 120),
  demand(:fiji, :eua, 70),
  demand(:fiji, :nomuka, 30),
  demand(:fiji, :haafeva, 20),
  demand(:fiji, :niuatoputapu, 25),
  demand(:fiji, :niuafoou, 15),
  demand(:tongatapu, :fiji, 220),
  demand(:tongatapu, :vavau, 90),
  demand(:tongatapu, :lifuka, 60),
  demand(:vavau, :tongatapu, 70),
  demand(:lifuka, :tongatapu, 40),
]

fn link(
  a: Island,
  b: Island,
  medium: Medium,
  capacity: Mbps,
  cost: Cost = 1,
  masts: List<Tower> = [],
) -> Link {
  Link { a: Int(a), b: Int(b), medium, capacity, cost, masts: masts.map(tower => Int(tower)) }
}

fn demand(from: Island, to: Island, mbps: Mbps) -> Demand {
  Demand { from: Int(from), to: Int(to), mbps }
}

pub fn tonga() -> Plan {
  build() catch _ { panic("the example is within a plan's limits") }
}

fn build() -> Plan {
  var plan = Plan()
  for island in Island.all {
    plan.add_router(Router { name: island.label, spot: Spot { x: island.x, y: island.y } })
  }

  for tower in Tower.all {
    plan.add_mast(Mast { name: tower.label, spot: Spot { x: tower.x, y: tower.y } })
  }

  for each in links { plan.add_link(each) }
  for each in demands { plan.set_demand(each) }
  plan.set_outlook(Outlook { growth: 20 })
  plan
}
