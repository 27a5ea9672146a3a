import ./sketch { demand, one_way }

test "traffic divides at each hop, and not among whole paths" {
  // Of the three cheapest paths from 0 to 5, two go by way of 1, which still gets just half.
  network = one_way(7, [
    (0, 1, 1), (0, 2, 1), (1, 3, 1), (1, 4, 1), (2, 6, 1), (3, 5, 1), (4, 5, 1), (6, 5, 1),
  ])
  delivery = deliver(network, 5, [demand(0, 5, 120)])
  expect delivery.flows.map(flow => flow.amount / parts_per_mbps)
    == [60, 60, 30, 30, 60, 30, 30, 60]
}

test "a router divides its own traffic together with what it's passing on" {
  network = one_way(3, [(1, 2, 1), (1, 2, 1), (0, 1, 1)])
  delivery = deliver(network, 2, [demand(0, 2, 10), demand(1, 2, 30)])
  expect delivery.flows.map(flow => flow.amount / parts_per_mbps) == [20, 20, 10]
}

test "nothing is lost at a tie that leaves parts over" {
  delivery = deliver(one_way(2, List.filled(11, (0, 1, 1))), 1, [demand(0, 1, 1)])
  expect delivery.flows.map(flow => flow.amount) == [329_890_910] + List.filled(10, 329_890_909)
  expect delivery.arrived == parts_per_mbps
}

test "traffic with no route is cut off, and the rest arrives" {
  delivery = deliver(one_way(3, [(0, 1, 1)]), 1, [demand(0, 1, 5), demand(2, 1, 7)])
  expect delivery.arrived == 5 * parts_per_mbps and delivery.cut_off == [demand(2, 1, 7)]
}
