// What the engineers draw and enter. Routers, masts and links are known by their positions in the
// plan's lists.
import json { Json }
import unicode

// Every failure is routed again at each edit, and these limits keep that quick.
pub const max_routers = 30
pub const max_links = 60
pub const max_masts = 20

pub const max_mbps = 100_000
pub const max_years_ahead = 10

pub const chart_width = 1000
pub const chart_height = 620

// This is the range of an OSPF cost. With a cost of 0, traffic could go round in circles.
pub type Cost = Int where 1 <= it <= 65_535, "A cost is a whole number from 1 to 65,535."
pub type Mbps = Int where 1 <= it <= 100_000, "Enter a whole number of Mb/s from 1 to 100,000."
pub type Name = Text where 1 <= it.size <= 60, "A name takes 1 to 60 bytes."
pub type Growth = Int where 0 <= it <= 100, "Growth is a whole number from 0 to 100%."
pub type Limit = Int where 50 <= it <= 100, "The limit is a whole number from 50 to 100%."
pub type YearsAhead = Int where 1 <= it <= 10, "Enter a whole number of years from 1 to 10."

// Today is year 0.
pub type Year = Int where 0 <= it <= max_years_ahead

pub data Spot { x: Int, y: Int } where 0 <= x <= chart_width and 0 <= y <= chart_height

pub table Medium | label: Str  | noun: Str   | usual_capacity: Mbps | usual_cost: Cost {
  undersea       | "Undersea"  | "cable"     | 1000                 | 10
  microwave      | "Microwave" | "microwave" | 200                  | 20
  satellite      | "Satellite" | "satellite" | 50                   | 40
}

pub data Router { name: Name, spot: Spot }
pub data Mast { name: Name, spot: Spot }

pub data Upgrade { year: YearsAhead, capacity: Mbps }

// A link has its whole capacity in each direction, and the same cost both ways. It may hang from
// several masts, since it has two ends.
pub data Link {
  a: Size,
  b: Size,
  medium: Medium,
  capacity: Mbps,
  cost: Cost,
  masts: List<Size> = [],
  upgrade: Upgrade? = none,
}

// Traffic that one router has for another, in that direction only. Unless it has a growth of its
// own, it has the plan's.
pub data Demand { from: Size, to: Size, mbps: Mbps, growth: Growth? = none }

// How fast traffic grows each year, how far to look, and how full a link is planned to get.
pub data Outlook { growth: Growth = 0, years: YearsAhead = 5, limit: Limit = 80 }

pub type Refusal =
  | too_many_routers
  | too_many_links
  | too_many_masts
  | same_router
  | bad_name
  | name_taken

pub type Plan {
  pub readonly routers: List<Router>,
  pub readonly masts: List<Mast>,
  pub readonly links: List<Link>,
  pub readonly demands: List<Demand>,
  pub readonly outlook: Outlook = Outlook {},
}
  claim @routers.size <= max_routers and @links.size <= max_links and @masts.size <= max_masts
  claim every link in @links { are_two_of(@routers.size, link.a, link.b) }
  claim every link in @links {
    every mast in link.masts { mast < @masts.size }
  }
  claim every demand in @demands { are_two_of(@routers.size, demand.from, demand.to) }
  // allow(slow-guard): There are at most 870 pairs of routers, so a longer list fails early.
  claim every i, demand in @demands {
    every j in 0..i {
      @demands[j].from != demand.from or @demands[j].to != demand.to
    }
  }
  // Every list and sentence on the page goes by names, so no two routers have the same one.
  // allow(slow-guard): The first claim has limited the routers to 30.
  claim every i, router in @routers {
    every j in 0..i { @routers[j].name != router.name }
  }
  // allow(slow-guard): The first claim has limited the masts to 20.
  claim every i, mast in @masts {
    every j in 0..i { @masts[j].name != mast.name }
  }

pub Plan is Json

// The edits and `read_plan` also refuse a name that differs from another only in case, or in the
// spaces round its words. Plan can't claim that, since `name_key` isn't proved never to panic.
pub fn is_same_name(a: Str, b: Str) -> Bool { a == b or key_of(a) == key_of(b) }

// A page shows a run of spaces as one.
fn key_of(name: Str) -> Text { unicode.words(unicode.name_key(name)).join(" ") }

fn are_two_of(router_count: Int, a: Int, b: Int) -> Bool {
  a != b and a < router_count and b < router_count
}

pub fn Plan.new() -> Plan { Plan { routers: [], masts: [], links: [], demands: [] } }

pub fn Plan.counts(self) -> (Int, Int, Int) { (@routers.size, @masts.size, @links.size) }

pub fn Link.touches(self, router: Int) -> Bool { @a == router or @b == router }

pub fn Link.other_end(self, router: Int) -> Size {
  if @a == router { @b } else { @a }
}

pub fn Link.runs_beside(self, other: Link) -> Bool { @touches(other.a) and @touches(other.b) }

pub fn Demand.touches(self, router: Int) -> Bool { @from == router or @to == router }

// Each edit claims all that it does, and that the rest of the plan stays as it was. One that's
// refused changes nothing.

pub fn Plan.add_router(edit self, router: Router) {
  spec is_taken = any other in old @routers { is_same_name(other.name, router.name) }
  claim fails == (is_taken or old @routers.size == max_routers)
  claim if fails { self == old self } else { @routers == old @routers + [router] }
  claim @masts == old @masts and @links == old @links and @demands == old @demands
  claim @outlook == old @outlook

  if @routers.size == max_routers { fail Refusal.too_many_routers }
  if @routers.any(other => is_same_name(other.name, router.name)) { fail Refusal.name_taken }
  @routers.push(router)
}

pub fn Plan.move_router(edit self, index: Size, spot: Spot) {
  require index < @routers.size
  claim @routers == (old @routers).with_item_at(index, Router { ..(old @routers)[index], spot })
  claim @masts == old @masts and @links == old @links and @demands == old @demands
  claim @outlook == old @outlook

  @routers[index].spot = spot
}

pub fn Plan.rename_router(edit self, index: Size, name: Name) {
  require index < @routers.size
  claim fails == any i, other in old @routers { i != index and is_same_name(other.name, name) }
  claim if fails {
    self == old self
  } else {
    @routers == (old @routers).with_item_at(index, Router { ..(old @routers)[index], name })
  }

  claim @masts == old @masts and @links == old @links and @demands == old @demands
  claim @outlook == old @outlook

  for i, other in @routers {
    if i != index and is_same_name(other.name, name) { fail Refusal.name_taken }
  }

  @routers[index].name = name
}

// The router's links and traffic go with it.
pub fn Plan.remove_router(edit self, index: Size) {
  require index < @routers.size
  spec kept_links = (old @links).filter(link => link.a != index and link.b != index)
  spec kept_demands = (old @demands).filter(demand => demand.from != index and demand.to != index)
  claim @routers == (old @routers).without(index) and @masts == old @masts
  claim @links.size == kept_links.size and @demands.size == kept_demands.size
  claim @outlook == old @outlook

  // What's left is between the same routers as before, whatever their numbers are now.
  claim every i, link in @links {
    link == Link { ..kept_links[i], a: link.a, b: link.b }
      and @routers[link.a] == (old @routers)[kept_links[i].a]
      and @routers[link.b] == (old @routers)[kept_links[i].b]
  }

  claim every i, demand in @demands {
    demand == Demand { ..kept_demands[i], from: demand.from, to: demand.to }
      and @routers[demand.from] == (old @routers)[kept_demands[i].from]
      and @routers[demand.to] == (old @routers)[kept_demands[i].to]
  }

  @links = @links
    .filter(link => not link.touches(index))
    .map(link => Link { ..link, a: closed_up(link.a, index), b: closed_up(link.b, index) })
  @demands = @demands.filter(demand => not demand.touches(index)).map(demand => Demand {
    ..demand,
    from: closed_up(demand.from, index),
    to: closed_up(demand.to, index),
  })

  _ = @routers.remove(index)
}

// Where an item of a list is once another has been removed.
fn closed_up(position: Size, removed: Size) -> Size {
  if position > removed { position - 1 } else { position }
}

pub fn Plan.add_link(edit self, link: Link) {
  require link.a < @routers.size and link.b < @routers.size
  require link.masts.all(mast => mast < @masts.size)
  claim fails == (link.a == link.b or old @links.size == max_links)
  claim if fails { self == old self } else { @links == old @links + [link] }
  claim @has_all_but_links_of(old self)

  if link.a == link.b { fail Refusal.same_router }
  if @links.size == max_links { fail Refusal.too_many_links }
  @links.push(link)
}

pub spec fn Plan.has_all_but_links_of(self, other: Plan) -> Bool {
  @routers == other.routers
    and @masts == other.masts
    and @demands == other.demands
    and @outlook == other.outlook
}

pub fn Plan.set_cost(edit self, index: Size, cost: Cost) {
  require index < @links.size
  claim @links == (old @links).with_item_at(index, Link { ..(old @links)[index], cost })
  claim @has_all_but_links_of(old self)

  @links[index].cost = cost
}

pub fn with_cost(plan: Plan, link: Size, cost: Cost) -> Plan {
  require link < plan.links.size
  claim result.has_all_but_links_of(plan)
  claim result.links.size == plan.links.size
  claim every i, each in plan.links {
    result.links[i] == if i == link { Link { ..each, cost } } else { each }
  }

  var changed = copy plan
  changed.set_cost(link, cost)
  changed
}

pub fn Plan.set_capacity(edit self, index: Size, capacity: Mbps) {
  require index < @links.size
  claim @links == (old @links).with_item_at(index, Link { ..(old @links)[index], capacity })
  claim @has_all_but_links_of(old self)

  @links[index].capacity = capacity
}

pub fn Plan.set_upgrade(edit self, index: Size, upgrade: Upgrade?) {
  require index < @links.size
  claim @links == (old @links).with_item_at(index, Link { ..(old @links)[index], upgrade })
  claim @has_all_but_links_of(old self)

  @links[index].upgrade = upgrade
}

pub fn Plan.set_medium(edit self, index: Size, medium: Medium) {
  require index < @links.size
  claim @links == (old @links).with_item_at(index, Link { ..(old @links)[index], medium })
  claim @has_all_but_links_of(old self)

  @links[index].medium = medium
}

pub fn Plan.remove_link(edit self, index: Size) {
  require index < @links.size
  claim @links == (old @links).without(index) and @has_all_but_links_of(old self)

  _ = @links.remove(index)
}

pub fn Plan.add_mast(edit self, mast: Mast) {
  spec is_taken = any other in old @masts { is_same_name(other.name, mast.name) }
  claim fails == (is_taken or old @masts.size == max_masts)
  claim if fails { self == old self } else { @masts == old @masts + [mast] }
  claim @routers == old @routers and @links == old @links and @demands == old @demands
  claim @outlook == old @outlook

  if @masts.size == max_masts { fail Refusal.too_many_masts }
  if @masts.any(other => is_same_name(other.name, mast.name)) { fail Refusal.name_taken }
  @masts.push(mast)
}

pub fn Plan.move_mast(edit self, index: Size, spot: Spot) {
  require index < @masts.size
  claim @masts == (old @masts).with_item_at(index, Mast { ..(old @masts)[index], spot })
  claim @routers == old @routers and @links == old @links and @demands == old @demands
  claim @outlook == old @outlook

  @masts[index].spot = spot
}

pub fn Plan.rename_mast(edit self, index: Size, name: Name) {
  require index < @masts.size
  claim fails == any i, other in old @masts { i != index and is_same_name(other.name, name) }
  claim if fails {
    self == old self
  } else {
    @masts == (old @masts).with_item_at(index, Mast { ..(old @masts)[index], name })
  }

  claim @routers == old @routers and @links == old @links and @demands == old @demands
  claim @outlook == old @outlook

  for i, other in @masts {
    if i != index and is_same_name(other.name, name) { fail Refusal.name_taken }
  }

  @masts[index].name = name
}

// Hangs a link from a mast, or takes it off.
pub fn Plan.set_on_mast(edit self, link: Size, mast: Size, is_on: Bool) {
  require link < @links.size and mast < @masts.size
  claim @has_all_but_links_of(old self) and @links.size == old @links.size
  claim @links
    == (old @links).with_item_at(link, Link { ..(old @links)[link], masts: @links[link].masts })
  claim every each in 0..@masts.size {
    @links[link].masts.has(each)
      == if each == mast { is_on } else { (old @links)[link].masts.has(each) }
  }

  var masts = @links[link].masts.filter(other => other != mast)
  if is_on { masts.push(mast) }
  @links[link].masts = masts
}

// A file may name a link's mast any number of times.
pub fn Plan.drop_repeated_masts(edit self) {
  claim @has_all_but_links_of(old self) and @links.size == old @links.size
  claim every i, link in @links {
    link == Link { ..(old @links)[i], masts: link.masts }
      and link.masts.size <= @masts.size
      and every mast: Size { link.masts.has(mast) == (old @links)[i].masts.has(mast) }
  }

  @links = @links.map(link => Link { ..link, masts: once_each(link.masts, @masts.size) })
}

fn once_each(masts: [Size], mast_count: Size) -> List<Size> {
  proved require every mast in masts { mast < mast_count }
  claim result.size <= mast_count and every mast: Size { result.has(mast) == masts.has(mast) }

  different = Set<Size>.of(masts).keys()
  proof pigeonhole_in_range(different, mast => mast, 0, mast_count)
  different
}

// The mast's links stay.
pub fn Plan.remove_mast(edit self, index: Size) {
  require index < @masts.size
  claim @masts == (old @masts).without(index) and @links.size == old @links.size
  claim @routers == old @routers and @demands == old @demands and @outlook == old @outlook
  claim every i, link in @links { link == Link { ..(old @links)[i], masts: link.masts } }

  // Every mast that's left takes down the same links as before.
  claim every i, link in @links {
    every mast in 0..@masts.size {
      link.masts.has(mast) == (old @links)[i].masts.has(if mast < index { mast } else { mast + 1 })
    }
  }

  @links = @links.map(link => Link {
    ..link,
    masts: link.masts.filter(mast => mast != index).map(mast => closed_up(mast, index)),
  })

  _ = @masts.remove(index)
}

pub fn Plan.find_demand(self, from: Size, to: Size) -> Size? {
  @demands.find_where(demand => demand.from == from and demand.to == to)
}

// This replaces any traffic that the same two routers already have in that direction.
pub fn Plan.set_demand(edit self, demand: Demand) {
  require demand.from < @routers.size and demand.to < @routers.size
  claim fails == (demand.from == demand.to)
  claim if fails { self == old self } else { @demands.has(demand) }
  claim @routers == old @routers and @masts == old @masts and @links == old @links
  claim @outlook == old @outlook
  claim @demands.filter(other => other.from != demand.from or other.to != demand.to)
    == (old @demands).filter(other => other.from != demand.from or other.to != demand.to)

  if demand.from == demand.to { fail Refusal.same_router }
  match @find_demand(demand.from, demand.to) {
    some(index) => @demands[index] = demand
    none => @demands.push(demand)
  }
}

// Traffic that's entered again keeps any growth of its own.
pub fn Plan.set_amount(edit self, from: Size, to: Size, mbps: Mbps) {
  require from < @routers.size and to < @routers.size
  spec growth = (old @demands).first_where(it => it.from == from and it.to == to)?.growth
  claim fails == (from == to)
  claim if fails { self == old self } else { @demands.has(Demand { from, to, mbps, growth }) }
  claim @routers == old @routers and @masts == old @masts and @links == old @links
  claim @outlook == old @outlook
  claim @demands.filter(other => other.from != from or other.to != to)
    == (old @demands).filter(other => other.from != from or other.to != to)

  match @find_demand(from, to) {
    some(index) => @set_demand(Demand { ..@demands[index], mbps })
    none => @set_demand(Demand { from, to, mbps })
  }
}

pub fn Plan.remove_demand(edit self, index: Size) {
  require index < @demands.size
  claim @demands == (old @demands).without(index)
  claim @routers == old @routers and @masts == old @masts and @links == old @links
  claim @outlook == old @outlook

  _ = @demands.remove(index)
}

pub fn Plan.set_outlook(edit self, outlook: Outlook) {
  claim @outlook == outlook and @demands == old @demands
  claim @routers == old @routers and @masts == old @masts and @links == old @links

  @outlook = outlook
}

// The same network with these capacities and amounts of traffic, and no growth or upgrades to come.
pub fn Plan.with_figures(self, capacities: [Mbps], amounts: [Mbps]) -> Plan {
  require capacities.size == @links.size and amounts.size == @demands.size
  claim result.routers == @routers and result.masts == @masts and result.outlook == Outlook {}
  claim result.links.size == @links.size and every i, link in @links {
    result.links[i] == Link { ..link, capacity: capacities[i], upgrade: none }
  }

  claim result.demands.size == @demands.size and every i, demand in @demands {
    result.demands[i] == Demand { ..demand, mbps: amounts[i], growth: none }
  }

  Plan {
    ..self,
    links: List.filled_by(@links.size, i => Link {
      ..@links[i],
      capacity: capacities[i],
      upgrade: none,
    }),
    demands: List.filled_by(@demands.size, i => Demand {
      ..@demands[i],
      mbps: amounts[i],
      growth: none,
    }),
    outlook: Outlook {},
  }
}
