test "amounts are rounded to a tenth, but never to nothing" {
  expect [0, 1, parts_per_mbps * 200 / 3, parts_per_mbps * 1305].map(parts => mbps(parts))
    == ["0", "<0.1", "66.7", "1,305"]
}

test "only an overload reads as more than 100%" {
  expect [0, 1, full * 2 / 3, full - 1, full, full + 1, full * 12].map(
    fullness => percent(fullness)
  ) == ["0%", "<1%", "67%", "100%", "100%", ">100%", "1,200%"]
}
