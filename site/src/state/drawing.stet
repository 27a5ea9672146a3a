// The tools that add routers, masts and links, and dragging things about the chart.
import ../chart/geometry { Point, free_spot, point_of, router_near, spot_near }
import ../rules/naming { mast_noun, router_noun, unused_name }
import ../rules/plan { Link, Mast, Medium, Plan, Router, Spot }
import ./document { Pinned, pin, unpin }
import ./selection { Thing }
import ./viewing

pub type Tool = select | router | mast | link(Medium)

// A pointer that's down on a router or a mast. `from` is where it first was on the chart, and it's
// still a click while it stays within `slack` of there.
data Grip {
  thing: Thing,
  pointer_id: Int,
  from: Point,
  to: Point,
  slack: F64,
  has_moved: Bool = false,
}

pub var tool = Tool.select
var first_end: Pinned<Size>? = none
var latest_grip: Pinned<Grip>? = none
var pointer: Point? = none

// A drag ends with a click on what was dragged, which mustn't count as choosing it.
var has_just_dragged = false

live grip = unpin(@latest_grip)

// The router that a new link will start from.
pub live link_start: Size? = match (@tool, @grip) {
  (:link(_), some(Grip { thing: :router(router), has_moved: true, .. })) => router
  else => unpin(@first_end)
}

// Where the loose end of that link is.
pub live loose_end: Point? = if @link_start is none { none } else { @pointer }

pub live is_following_pointer = @grip is not none or @link_start is not none

// The plan as the chart draws it. A move is only saved once it's let go.
pub live plan: Plan = if @grip is some(held) and held.has_moved and @tool is not :link(_) {
  dragged(viewing.plan, held)
} else {
  viewing.plan
}

pub fn pick_tool(picked: Tool) {
  (@tool, @first_end, @latest_grip) = (picked, none, none)
  viewing.show_whole_plan()
}

// Backs out of the latest thing that was begun, and returns false if there's none.
pub fn cancel() -> Bool {
  if @grip is not none {
    (@latest_grip, @has_just_dragged) = (none, true)
  } else if @link_start is not none {
    @first_end = none
  } else if @tool != :select {
    @tool = :select
  } else {
    return false
  }

  true
}

pub fn click_sea(at: Point) {
  match @tool {
    :select => selection.clear()
    :router | :mast => place(spot_near(at))
    :link(_) => @first_end = none
  }
}

pub fn click(thing: Thing) {
  if replace(edit @has_just_dragged, false) { return }
  activate(thing)
}

pub fn activate(thing: Thing) {
  (:link(medium), :router(router)) = (@tool, thing) else return selection.choose(thing)
  match unpin(@first_end) {
    some(start) => join(start, router, medium)
    none => (@first_end, @pointer) = (pin(router), none)
  }
}

pub fn place_anywhere() { place(free_spot(document.plan)) }

fn place(spot: Spot) {
  (routers, masts) =
    (document.plan.routers.map(it => it.name), document.plan.masts.map(it => it.name))
  if @tool == :router {
    router = Router { name: unused_name(router_noun, routers), spot }
    if document.change(it => it.add_router(router)) { selection.choose(:router(routers.size)) }
  } else if document.change(it => it.add_mast(Mast { name: unused_name(mast_noun, masts), spot })) {
    selection.choose(:mast(masts.size))
    @tool = :select
  }
}

// Choosing the same router again takes back the start of the link.
fn join(a: Size, b: Size, medium: Medium) {
  @first_end = none
  if a == b { return }
  link = Link { a, b, medium, capacity: medium.usual_capacity, cost: medium.usual_cost }
  if document.change(it => it.add_link(link)) {
    selection.choose(:link(document.plan.links.size - 1))
  }
}

pub fn press(thing: Thing, pointer_id: Int, at: Point, slack: F64) {
  @has_just_dragged = false
  if thing is not :link(_) {
    @latest_grip = pin(Grip { thing, pointer_id, from: at, to: at, slack })
  }
}

pub fn move_pointer(pointer_id: Int, at: Point) {
  @pointer = at
  held = copy (@grip else return)
  if held.pointer_id != pointer_id { return }
  has_moved = held.has_moved or held.from.distance_to(at) > held.slack
  @latest_grip = pin(Grip { ..held, to: at, has_moved })
}

pub fn release(pointer_id: Int) {
  held = copy (@grip else return)
  if held.pointer_id != pointer_id { return }
  @latest_grip = none
  if not held.has_moved { return }

  @has_just_dragged = true
  match (@tool, held.thing) {
    (:link(medium), :router(start)) =>
      join(start, router_near(document.plan, held.to) else start, medium)
    (:link(_), _) => {}
    else => document.change(it => it = dragged(it, held))
  }
}

pub fn drop_grip() { @latest_grip = none }

pub fn nudge(thing: Thing, dx: F64, dy: F64) {
  document.change(it => shift(edit it, thing, dx, dy))
}

fn dragged(before: Plan, held: Grip) -> Plan {
  var after = copy before
  shift(edit after, held.thing, held.to.x - held.from.x, held.to.y - held.from.y)
  after
}

fn shift(edit changed: Plan, thing: Thing, dx: F64, dy: F64) {
  match thing {
    :router(i) => changed.move_router(i, spot_near(point_of(changed.routers[i].spot).plus(dx, dy)))
    :mast(i) => changed.move_mast(i, spot_near(point_of(changed.masts[i].spot).plus(dx, dy)))
    :link(_) => {}
  }
}
