import ./sketch { sketch }

test "the shelf has the last ten plans, once each, with the latest first" {
  var shelf = Shelf {}
  for size in [1, 2, 3, 4, 5, 6, 7, 8, 9, 10, 4, 1, 11] {
    shelf.put(Shelved { plan: sketch(size, [], []), at: Clock.now() })
  }

  expect shelf.items.map(item => item.plan.routers.size) == [11, 1, 4, 10, 9, 8, 7, 6, 5, 3]
}
