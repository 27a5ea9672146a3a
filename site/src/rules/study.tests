import ./plan { Demand, Link }
import ./sketch { demand, microwave, sketch }

fn summary(overload: Overload) -> (Outage, Int, Int, Int) {
  (
    overload.outage,
    overload.lane,
    overload.fullness() * 100 / full,
    overload.excess() / parts_per_mbps,
  )
}

test "overloads are ranked by how full they are, and then by how much they spill" {
  // With the direct link out, the traffic crosses three links of different sizes.
  links = [
    microwave(0, 3, 1, capacity: 1000),
    microwave(0, 1, 1, capacity: 200),
    microwave(2, 1, 1, capacity: 100),
    microwave(2, 3, 1, capacity: 300),
    microwave(4, 0, 1, capacity: 10),
  ]
  study = study_of(sketch(5, links, [demand(0, 3, 400), demand(4, 0, 20)]))
  expect study.overloads.map(summary) == [
    (:link(0), 5, 400, 300),
    (:link(0), 2, 200, 200),
    (:nothing, 8, 200, 10),
    (:link(0), 8, 200, 10),
    (:link(1), 8, 200, 10),
    (:link(2), 8, 200, 10),
    (:link(3), 8, 200, 10),
    (:link(0), 6, 133, 100),
  ]
}

test "a link that's exactly full isn't overloaded, even after a three-way tie" {
  links = List.filled(3, microwave(0, 1, 1, capacity: 1000)) + [microwave(1, 2, 1, capacity: 100)]
  expect study_of(sketch(3, links, [demand(0, 2, 100)])).overloads.is_empty()
  expect study_of(sketch(3, links, [demand(0, 2, 101)])).overloads.size == 4
}

fn ordinary_overloads(plan: Plan) -> List<Overload> { overloads_in(plan, route(plan, :nothing)) }

test "nor is one after a tie that leaves parts over" {
  // Eleven links of 100 Mb/s share 1,100 Mb/s, which is for two different routers.
  eleven = List.filled(11, microwave(0, 1, 1)) + [microwave(1, 2, 1, capacity: 1000)]
  expect ordinary_overloads(sketch(3, eleven, [demand(0, 1, 500), demand(0, 2, 600)])).is_empty()
  expect ordinary_overloads(sketch(3, eleven, [demand(0, 1, 500), demand(0, 2, 601)])).size == 11

  // A seventh of 4,900 Mb/s goes by way of B, where seven more links of 100 Mb/s share it.
  sevens = [microwave(0, 1, 1, capacity: 1000), microwave(2, 3, 1, capacity: 5000)][..]
    + List.filled(6, microwave(0, 2, 2, capacity: 1000))
    + List.filled(7, microwave(1, 2, 1))
  expect ordinary_overloads(sketch(4, sevens, [demand(0, 2, 2000), demand(0, 3, 2900)])).is_empty()
}

type Width = Int where 1 <= it <= 16
type Amount = Int where 1 <= it <= 3000

test "tied links are equally full, and overflow just when together they're too small" (
  first: Width,
  second: Width,
  amounts: List<Amount>,
  is_over: Bool,
) {
  // The traffic crosses two bundles of tied links, and then parts for up to 27 routers.
  var demands = List<Demand>(), spurs = List<Link>()
  for i, amount in amounts.first_items(27) {
    demands.push(demand(0, 3 + i, amount))
    spurs.push(microwave(2, 3 + i, 1, capacity: 3000))
  }

  // More is added until it fills both bundles exactly, or is 1 Mb/s too much for them.
  onward = demands.sum(it => it.mbps)
  total = (onward / (first * second) + 1) * first * second
  demands.push(demand(0, 2, total - onward + Int(is_over)))
  bundles = List.filled(first, microwave(0, 1, 1, capacity: total / first))
    + List.filled(second, microwave(1, 2, 1, capacity: total / second))
  plan = sketch(30, bundles + spurs, demands)

  routing = route(plan, :nothing)
  fullness = List.filled_by(bundles.size, i => link_fullness(plan, routing, i))
  expect fullness == List.filled(first, fullness[0]) + List.filled(second, fullness[first])
  expect overloads_in(plan, routing).size == if is_over { bundles.size } else { 0 }
  expect is_over or fullness.all(it => it == full)
}

test "the outage that cuts off the most comes first" {
  plan = sketch(
    3,
    [microwave(0, 1, 1, masts: [0]), microwave(0, 2, 1, masts: [0])],
    [demand(0, 1, 10), demand(0, 2, 20)],
    mast_count: 2,
  )
  expect study_of(plan).cuts().map(routing => routing.outage) == [:mast(0), :link(1), :link(0)]
}

test "an outage's fullness is that of the fullest direction of any link" {
  plan = sketch(
    3,
    [microwave(0, 1, 1, capacity: 1000), microwave(1, 2, 1)],
    [demand(0, 1, 300), demand(2, 1, 50)],
  )
  expect outage_fullness(plan, route(plan, :nothing)) == full / 2
  expect outage_fullness(Plan(), route(Plan(), :nothing)) == 0
}

test "each outage is tried once, even a mast that has no links or the same links as another" {
  links = [microwave(0, 1, 1, masts: [0, 1]), microwave(0, 1, 1)]
  study = study_of(sketch(2, links, [demand(0, 1, 150)], mast_count: 3))
  expect study.routings.map(routing => routing.outage)
    == [:nothing, :link(0), :link(1), :mast(0), :mast(1), :mast(2)]
  expect study.overloads.map(overload => (overload.outage, overload.lane))
    == [(:link(0), 2), (:link(1), 0), (:mast(0), 2), (:mast(1), 2)]
  expect study.during(:link(2)) is none and study.during(:mast(3)) is none
}
