import ../rules/sketch { microwave, sketch }

test "links between the same routers get different names" {
  plan = sketch(3, [microwave(0, 1, 1), microwave(1, 2, 1), microwave(1, 0, 1)], [])
  expect List.filled_by(3, i => link_name(plan, i))
    == ["A–B microwave", "B–C microwave", "B–A microwave 2"]
}

test "a short name keeps the number that a new router is given" {
  expect shortened("Island 12", 3) == "I12" and shortened("ʻEua", 3) == "Eua"
  expect shortened("Mast 1", 7) == "Mast 1" and shortened("Hunga Tonga", 3) == "Hun"
}
