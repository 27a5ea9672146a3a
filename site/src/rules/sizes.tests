test "a size meets a need of just that much, and 1 Mb/s more takes the next, or else the largest" {
  sold: List<(Medium, List<Int>)> = [
    (:undersea, [1000, 2500, 10_000, 40_000, 100_000]),
    (:microwave, [100, 200, 400, 600, 1000, 2000]),
    (:satellite, [50, 100, 200, 400, 1000, 2000, 4000]),
  ]

  for (medium, sizes) in sold {
    expect size_to_order(medium, 1) == sizes[0]
    for i, size in sizes {
      expect size_to_order(medium, size) == size
      expect size_to_order(medium, size + 1) == (sizes.get(i + 1) else size)
    }
  }
}
