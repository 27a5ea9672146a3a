import ../rules/sketch { microwave, sketch }

test "links between the same routers fan out, whichever way they were drawn" {
  courses = courses_of(sketch(2, [microwave(0, 1, 1), microwave(1, 0, 1), microwave(0, 1, 1)], []))
  expect courses.map(course => course.tag.pair()) == ["350.0 86.0", "350.0 150.0", "350.0 214.0"]
}

test "beside the chart's edge, they fan out toward the sea" {
  var plan = sketch(2, List.filled(3, microwave(0, 1, 1)), [])
  plan.move_router(0, Spot { x: 200, y: 30 })
  plan.move_router(1, Spot { x: 500, y: 30 })
  expect courses_of(plan).map(course => course.tag.pair())
    == ["350.0 30.0", "350.0 94.0", "350.0 158.0"]
}

type Count = Int where 1 <= it <= 60

test "wherever two routers are, each of their links has its own line, and a tag on the chart" (
  a: Spot,
  b: Spot,
  count: Count,
) {
  var plan = sketch(2, List.filled_by(count, i => microwave(i % 2, 1 - i % 2, 1)), [])
  plan.move_router(0, a)
  plan.move_router(1, b)
  courses = courses_of(plan)
  for course in courses {
    (middle, tag) = (course.curve.at(0.5), course.tag)
    expect -0.1 <= middle.x <= 1000.1 and -0.1 <= middle.y <= 620.1

    // A tag is 100 by 26, and its note ends 32 below its middle.
    expect 50.0 <= tag.x <= 950.0 and 13.0 <= tag.y <= 588.0
  }

  // Two routers that touch have no room between them for lines.
  if point_of(a).distance_to(point_of(b)) > 100.0 {
    expect Set.of(courses.map(course => course.curve.at(0.5).pair())).size == count
  }
}

test "the tags of links that cross keep clear of each other" {
  courses = courses_of(sketch(5, [microwave(0, 4, 1), microwave(1, 3, 1)], []))
  expect (courses[0].tag.y - courses[1].tag.y).abs() > tag_height
}

test "a link between routers that stand on one spot still has a line" {
  spot = Point { x: 5.0, y: 5.0 }
  expect Curve { start: spot, control: spot, end: spot }.to_left(3.0).path()
    == "M5.0 5.0 Q5.0 5.0 5.0 5.0"
}
