import ../rules/sketch { link, sketch }

test "links between the same routers fan out, whichever way they were drawn" {
  courses = courses_of(sketch(2, [link(0, 1, 1), link(1, 0, 1), link(0, 1, 1)], []))
  expect courses.map(course => course.tag.pair()) == ["350.0 86.0", "350.0 150.0", "350.0 214.0"]
}

test "beside the chart's edge, they fan out toward the sea" {
  var plan = sketch(2, List.filled(3, link(0, 1, 1)), [])
  plan.move_router(0, Spot { x: 200, y: 30 })
  plan.move_router(1, Spot { x: 500, y: 30 })
  expect courses_of(plan).map(course => course.tag.pair())
    == ["350.0 30.0", "350.0 94.0", "350.0 158.0"]
}

test "the tags of links that cross keep clear of each other" {
  courses = courses_of(sketch(5, [link(0, 4, 1), link(1, 3, 1)], []))
  expect (courses[0].tag.y - courses[1].tag.y).abs() > tag_height
}

test "a link between routers that stand on one spot still has a line" {
  spot = Point { x: 5.0, y: 5.0 }
  expect Curve { start: spot, control: spot, end: spot }.to_left(3.0).path()
    == "M5.0 5.0 Q5.0 5.0 5.0 5.0"
}
