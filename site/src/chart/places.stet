// How islands, routers and masts are drawn.
import icons { Icon }
import ../rules/plan { Mast, Router }
import ./geometry { Curve, coastline, point_of }

pub view Island(router: Router) {
  <g transform="translate({router.spot.x} {router.spot.y})">
    <path class="shelf" d={coastline(router.name, 62.0)}/>
    <path class="reef" d={coastline(router.name, 43.0)}/>
    <path class="land" d={coastline(router.name, 28.0)}/>
  </g>
}

// The inner groups here are for the style sheet to scale.
pub view RouterMark(router: Router, has_name_above: Bool, is_cut_off: Bool) {
  <g
    class="mark router"
    class.cut-off={is_cut_off}
    transform="translate({router.spot.x} {router.spot.y})"
  >
    <g>
      <circle class="ring" r="26"/>
      <circle class="disc" r="15"/>
      <Icon
        name={if is_cut_off { icons.unplug } else { icons.router }}
        x="-9"
        y="-9"
        width="18"
        height="18"
      />
      <text class="name" y={if has_name_above { -34 } else { 46 }}>
        {router.name}
      </text>
      if is_cut_off {
        <text class="alarm" y={if has_name_above { 42 } else { -32 }}>
          "cut off"
        </text>
      }
    </g>
  </g>
}

pub view MastMark(mast: Mast, is_down: Bool) {
  <g class="mark mast" class.down={is_down} transform="translate({mast.spot.x} {mast.spot.y})">
    <g>
      <circle class="ring" r="24"/>
      <rect class="disc" x="-14" y="-14" width="28" height="28" rx="7"/>
      <Icon name={icons.radio_tower} x="-9" y="-9" width="18" height="18"/>
      <text class="name" y="38">{mast.name}</text>
    </g>
  </g>
}

// A thread from a mast to a link that hangs from it.
pub view Tether(mast: Mast, curve: Curve) {
  from = point_of(mast.spot)
  to = curve.nearest_to(from)

  <g class="tether">
    <path d="M{from.pair()} L{to.pair()}"/>
    <circle cx={to.x} cy={to.y} r="4.5"/>
  </g>
}
