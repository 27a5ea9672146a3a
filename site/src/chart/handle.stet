// Makes something on the chart work as a button, and as a thing to drag or move with the arrows.
import page
import ../rules/plan { chart_height, chart_width }
import ../state/delete_key
import ../state/drawing
import ../state/selection { Thing }
import ./geometry { Point }

const nudge_distance = 10.0

pub view Handle(thing: Thing, children: view(), ...g) {
  <g
    class="handle"
    role="button"
    tabindex="0"
    aria-pressed={
      selection.chosen == thing or drawing.link_start.map(it => Thing.router(it)) == thing
    }
    data-allow-double-press=""
    on.click={drawing.click(thing)}
    on.pointerdown={press(thing, event)}
    on.pointermove={}
    on.focusin={delete_key.note_focus(:thing(thing))}
    on.keydown={press_key(thing, event)}
    ...
  >
    children()
  </g>
}

fn press(thing: Thing, event: PointerEvent) {
  // Otherwise the frame would take the press as the start of a pan.
  event.stop_propagation()
  if event.button != 0 { return }
  at = point_under(event) else return
  slack_pixels = if event.touch { 10.0 } else { 4.0 }
  drawing.press(thing, event.id, at, slack_pixels / pixels_per_unit())
}

fn press_key(thing: Thing, event: KeyEvent) {
  match event.key {
    "Enter" | " " => drawing.activate(thing)
    "ArrowLeft" => drawing.nudge(thing, -nudge_distance, 0.0)
    "ArrowRight" => drawing.nudge(thing, nudge_distance, 0.0)
    "ArrowUp" => drawing.nudge(thing, 0.0, -nudge_distance)
    "ArrowDown" => drawing.nudge(thing, 0.0, nudge_distance)
    else => return
  }

  event.prevent_default()
  event.stop_propagation()
}

// The chart keeps its shape, so it's centered in its box with sea to spare on two sides.
pub fn point_under(event: PointerEvent) -> Point? {
  box = try page.rect("#chart")
  scale = pixels_per_unit()
  Point {
    x: (event.client_x - box.x - box.width / 2.0) / scale + F64(chart_width) / 2.0,
    y: (event.client_y - box.y - box.height / 2.0) / scale + F64(chart_height) / 2.0,
  }
}

fn pixels_per_unit() -> F64 {
  box = page.rect("#chart") else return 1.0
  max(min(box.width / F64(chart_width), box.height / F64(chart_height)), 0.01)
}
