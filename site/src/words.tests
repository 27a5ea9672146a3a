import ./rules/sketch { microwave, sketch }

test "amounts are rounded to a tenth, but never to nothing" {
  expect [0, 1, parts_per_mbps * 200 / 3, parts_per_mbps * 1305].map(parts => mbps(parts))
    == ["0", "<0.1", "66.7", "1,305"]
}

test "only an overload reads as more than 100%" {
  expect [0, 1, full * 2 / 3, full - 1, full, full + 1, full * 12].map(
    fullness => percent(fullness)
  ) == ["0%", "<1%", "67%", "100%", "100%", ">100%", "1,200%"]
  expect [0, full * 4 / 5 - 1, full * 4 / 5, full, full + 1].map(fullness => level_of(fullness))
    == [:idle, :easy, :busy, :busy, :over]
}

test "links between the same routers get different names" {
  plan = sketch(3, [microwave(0, 1, 1), microwave(1, 2, 1), microwave(1, 0, 1)], [])
  expect List.filled_by(3, i => link_name(plan, i))
    == ["A–B microwave", "B–C microwave", "B–A microwave 2"]
}

test "a short name keeps the number that a new router is given" {
  expect shortened("Island 12", 3) == "I12" and shortened("ʻEua", 3) == "Eua"
  expect shortened("Mast 1", 7) == "Mast 1" and shortened("Hunga Tonga", 3) == "Hun"
}
