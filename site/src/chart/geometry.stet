// Where things go on the chart, in the chart's own units.
import ../rules/plan { Plan, Spot, chart_height, chart_width }

const edge = 30

pub data Point { x: F64, y: F64 }

pub fn point_of(spot: Spot) -> Point { Point { x: F64(spot.x), y: F64(spot.y) } }

// The nearest spot that's far enough from the chart's edges for a router to be seen.
pub fn spot_near(point: Point) -> Spot {
  Spot {
    x: point.x.round().to_int_clamped(edge, chart_width - edge),
    y: point.y.round().to_int_clamped(edge, chart_height - edge),
  }
}

pub fn Point.plus(self, dx: F64, dy: F64) -> Point { Point { x: @x + dx, y: @y + dy } }

pub fn Point.distance_to(self, other: Point) -> F64 { (other.x - @x).hypot(other.y - @y) }

pub fn Point.toward(self, other: Point, share: F64) -> Point {
  Point { x: @x + (other.x - @x) * share, y: @y + (other.y - @y) * share }
}

pub fn Point.pair(self) -> Text { "{@x.to_fixed(1)} {@y.to_fixed(1)}" }

// A quadratic Bézier curve.
pub data Curve { start: Point, control: Point, end: Point }

pub fn Curve.at(self, share: F64) -> Point {
  @start.toward(@control, share).toward(@control.toward(@end, share), share)
}

pub fn Curve.path(self) -> Text { "M{@start.pair()} Q{@control.pair()} {@end.pair()}" }

pub fn Curve.reversed(self) -> Curve { Curve { start: @end, control: @control, end: @start } }

// The same curve, moved to the left of someone who travels along it.
pub fn Curve.to_left(self, distance: F64) -> Curve {
  length = max(@start.distance_to(@end), 1.0)
  (dx, dy) = ((@end.y - @start.y) / length * distance, (@start.x - @end.x) / length * distance)
  Curve {
    start: Point { x: @start.x + dx, y: @start.y + dy },
    control: Point { x: @control.x + dx, y: @control.y + dy },
    end: Point { x: @end.x + dx, y: @end.y + dy },
  }
}

// The point of the curve that's nearest, apart from the ends, where several links meet.
pub fn Curve.nearest_to(self, point: Point) -> Point {
  List.filled_by(15, step => @at(0.15 + F64(step) * 0.05)).min_by(it => it.distance_to(point))
    else @start
}

// A link's line, and the middle of the tag that has its cost and load.
pub data Course { curve: Curve, tag: Point }

pub const tag_width = 100.0
pub const tag_height = 26.0
const note_height = 20.0
const fan_spacing = 64.0

// `tag_scale` is how much larger than usual the tags are drawn.
pub fn courses_of(plan: Plan, tag_scale: F64 = 1.0) -> List<Course> {
  marks = marks_of(plan)
  var courses = List<Course>()
  for index in 0..plan.links.size {
    curve = curve_of(plan, index)
    tag = free_place_on(curve, marks, courses, tag_scale)
    courses.push(Course { curve, tag })
  }

  courses
}

// Links between the same two routers fan out, so that each can be seen. Beside an edge the fan
// moves over, and it closes up if it's still too wide.
fn curve_of(plan: Plan, index: Size) -> Curve {
  link = plan.links[index]
  rank = F64(plan.links[..index].count(other => other.runs_beside(link)))
  gaps = F64(plan.links.count(other => other.runs_beside(link)) - 1)

  (start, end) = (point_of(plan.routers[link.a].spot), point_of(plan.routers[link.b].spot))
  middle = start.toward(end, 0.5)
  beside = Curve { start, control: middle, end }.to_left(if link.a < link.b { -1.0 } else { 1.0 })
  (dx, dy) = (beside.control.x - middle.x, beside.control.y - middle.y)

  (behind, ahead) = (room_from(middle, -dx, -dy), room_from(middle, dx, dy))
  width = min(gaps * fan_spacing, behind + ahead)
  first = min(max(-width / 2.0, -behind), ahead - width)
  bow = first + width * rank / max(gaps, 1.0)

  // A quadratic curve gets only half of the way to its control point.
  Curve { start, control: middle.plus(2.0 * bow * dx, 2.0 * bow * dy), end }
}

// How many steps of this size lead from a point to the chart's margin.
fn room_from(point: Point, dx: F64, dy: F64) -> F64 {
  min(room_along(point.x, dx, chart_width), room_along(point.y, dy, chart_height))
}

fn room_along(from: F64, step: F64, size: Int) -> F64 {
  if step == 0.0 { return F64(chart_width) }
  margin = if step < 0.0 { F64(edge) } else { F64(size - edge) }
  max((margin - from) / step, 0.0)
}

// A tag goes in the middle of its link, unless sliding along would keep it clear of something.
fn free_place_on(curve: Curve, marks: [Point], others: [Course], scale: F64) -> Point {
  places = [0.5, 0.42, 0.58, 0.34, 0.66, 0.26, 0.74].map(share => tag_near(curve.at(share), scale))
  (width, height) = (tag_width * scale, (tag_height + note_height) * scale)
  places.min_by(
    place => marks.sum(mark => overlap(place, mark, tag_width, tag_height * 1.5))
      + others.sum(other => overlap(place, other.tag, width, height))
  ) else places[0]
}

// The nearest place where all of a tag shows, with the note under it.
fn tag_near(point: Point, scale: F64) -> Point {
  (width, height) = (tag_width * scale, tag_height * scale)
  Point {
    x: point.x.clamp(width / 2.0, F64(chart_width) - width / 2.0),
    y: point.y.clamp(height / 2.0, F64(chart_height) - height * 1.25),
  }
}

// How much two boxes of this size would cover each other.
fn overlap(a: Point, b: Point, width: F64, height: F64) -> F64 {
  max(width - (a.x - b.x).abs(), 0.0) * max(height - (a.y - b.y).abs(), 0.0)
}

// The router that a link would reach if it were dropped here.
pub fn router_near(plan: Plan, point: Point) -> Size? {
  nearest = try plan.routers.find_min_by(router => point_of(router.spot).distance_to(point))
  if point_of(plan.routers[nearest].spot).distance_to(point) < 45.0 { nearest } else { none }
}

// The place in the sea that's farthest from everything else.
pub fn free_spot(plan: Plan) -> Spot {
  taken = marks_of(plan)
  grid = List.filled_by(45, i => Point { x: F64(100 + i % 9 * 100), y: F64(110 + i / 9 * 100) })
  spot_near(
    grid.max_by(point => taken.map(it => it.distance_to(point)).min() else 0.0) else grid[0]
  )
}

fn marks_of(plan: Plan) -> List<Point> {
  plan.routers.map(router => point_of(router.spot)) + plan.masts.map(mast => point_of(mast.spot))
}

// A router's name goes on the side that its links leave free.
pub fn has_name_above(plan: Plan, router: Size) -> Bool {
  here = point_of(plan.routers[router].spot)
  var (steepest_up, steepest_down) = (0.0, 0.0)
  for link in plan.links.filter(link => link.touches(router)) {
    there = point_of(plan.routers[link.other_end(router)].spot)
    fall = (there.y - here.y) / max(here.distance_to(there), 1.0)
    (steepest_up, steepest_down) = (max(steepest_up, -fall), max(steepest_down, fall))
  }

  here.y > 570.0 or (here.y > 50.0 and steepest_down > max(steepest_up, 0.3))
}

// An island's outline around the origin. The name picks its shape, so it's the same at each visit.
pub fn coastline(name: Str, radius: F64) -> Text {
  seed = F64(name.bytes.sum(byte => Int(byte) * Int(byte)) % 997)
  corners = List.filled_by(48, step => {
    angle = (F64(step) * 7.5).to_radians()
    ripple = 0.17 * (2.0 * angle + seed).sin()
      + 0.11 * (3.0 * angle + seed * 1.7).sin()
      + 0.06 * (5.0 * angle + seed * 2.3).sin()
    Point {
      x: angle.cos() * radius * (1.15 + ripple),
      y: angle.sin() * radius * (0.9 + ripple),
    }.pair()
  })

  "M{corners.join(" L")} Z"
}
