import ./sketch { one_way }

test "a longer way round wins when it's cheaper" {
  network = one_way(4, [(0, 3, 10), (0, 1, 2), (1, 2, 3), (2, 3, 4)])
  expect costs_to(network, 3) == [some(9), some(7), some(4), some(0)]
}

test "a router with no path has no cost" {
  expect costs_to(one_way(3, [(0, 1, 5), (1, 2, 5)]), 1) == [some(5), some(0), none]
}

test "both sides of a tie are next hops, and a path that's dearer by 1 isn't" {
  network = one_way(3, [(0, 2, 10), (0, 1, 4), (1, 2, 6), (0, 2, 11), (1, 0, 4)])
  costs = costs_to(network, 2)
  expect next_hops(network, costs) == network.lanes[..3]
}
