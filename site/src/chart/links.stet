// How a link is drawn: a line as thick as it's large, with traffic moving along each side.
import icons { Icon }
import ../level { Level }
import ../rules/plan { Link, Medium }
import ./geometry { Curve, Point, tag_height, tag_width }
import ./readings { Reading }

pub table icon_of(medium: Medium) -> icons.Drawing {
  :undersea  => icons.cable
  :microwave => icons.radio
  :satellite => icons.satellite
}

// Capacities differ a thousandfold, so the thickness follows their logarithm.
fn thickness(link: Link) -> F64 { max(F64(link.capacity).log2() * 2.4 - 7.0, 6.0) }

pub view LinkLine(link: Link, curve: Curve, reading: Reading, is_lit: Bool, ...g) {
  width = thickness(link)
  <g
    role="presentation"
    class="wire wire-{link.medium.name}"
    class.down={reading.is_down}
    class.faded={reading.is_faded}
    ...
  >
    <path class="halo" class.lit={is_lit} d={curve.path()} stroke-width={width + 14.0}/>
    <path class="casing" d={curve.path()} stroke-width={width}/>
    <Stream curve={curve} level={reading.forward} width={width}/>
    <Stream curve={curve.reversed()} level={reading.back} width={width}/>
  </g>
}

// Traffic keeps to the left, as it does on Tonga's roads.
view Stream(curve: Curve, level: Level, width: F64) {
  if level != :idle {
    <path
      class="stream level-{level.name}"
      d={curve.to_left(width / 4.0).path()}
      stroke-width={max(width / 3.2, 3.0)}
    />
  }
}

pub view LinkTag(link: Link, at: Point, scale: F64, reading: Reading) {
  (left, top) = (-tag_width / 2.0, -tag_height / 2.0)

  <g
    class="tag level-{reading.level.name}"
    class.down={reading.is_down}
    class.faded={reading.is_faded}
    transform="translate({at.x} {at.y})"
  >
    <g transform="scale({scale})">
      <rect
        class="ring"
        x={left - 4.0}
        y={top - 4.0}
        width={tag_width + 8.0}
        height={tag_height + 8.0}
        rx="17"
      />
      <rect class="plate" x={left} y={top} width={tag_width} height={tag_height} rx="13"/>
      <Icon name={icon_of(link.medium)} x={left + 8.0} y="-7" width="14" height="14"/>
      <text class="cost" class.long={link.cost > 99} x={left + 26.0} y="5">"{link.cost}"</text>
      <text class="reading" class.long={reading.figure.size > 4} x={-left - 9.0} y="5">
        {reading.figure}
      </text>
      if not reading.note.is_empty() { <text class="note" y="29">{reading.note}</text> }
    </g>
  </g>
}
