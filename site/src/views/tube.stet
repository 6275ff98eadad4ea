// The parts of the view from above that only depend on the tube's length.
import ../rules/whistle { bore_radius, head_length }
import ./drawing { Scale, beak_x, foot_x, window_x }
import ./lettering { Magnified }

pub const middle_y = 96.0

const ruler_y = 142.0
const wall = 10

pub view Tube(scale: Scale) {
  half = scale.size_of(bore_radius + wall)
  (top, bottom) = (middle_y - half, middle_y + half)
  (collar_x, brass_x) = (scale.x_of(head_length - 160), scale.x_of(head_length))

  <defs>
    <linearGradient id="brass" x2="0" y2="1">
      <stop offset="0" stop-color="#8a6420"/>
      <stop offset="0.14" stop-color="#e3bd62"/>
      <stop offset="0.28" stop-color="#fdf0bd"/>
      <stop offset="0.5" stop-color="#d5a948"/>
      <stop offset="0.86" stop-color="#8f6621"/>
      <stop offset="1" stop-color="#5c3f12"/>
    </linearGradient>
    <linearGradient id="lacquer" x2="0" y2="1">
      <stop offset="0" stop-color="#7a2015"/>
      <stop offset="0.26" stop-color="#ef7f62"/>
      <stop offset="0.5" stop-color="#c23f28"/>
      <stop offset="1" stop-color="#55130c"/>
    </linearGradient>
  </defs>
  <rect
    class="shadow"
    x={beak_x + 14.0}
    y={top + 9.0}
    width={foot_x - beak_x - 12.0}
    height={2.0 * half}
    rx="10"
  />
  <rect
    x={window_x}
    y={top}
    width={foot_x - window_x}
    height={2.0 * half}
    rx="3"
    fill="url(#brass)"
  />
  <path
    fill="url(#lacquer)"
    d="M {beak_x} {top + 12.0} q 0 -7 9 -8 L 70 {top - 4.0} H {collar_x} L {brass_x} {top - 1.0} V {bottom + 1.0} L {collar_x} {bottom + 4.0} H 70 L {beak_x + 9.0} {bottom - 4.0} q -9 -1 -9 -8 Z"
  />
  <rect x={collar_x - 7.0} y={top - 4.0} width="7" height={2.0 * half + 8.0} fill="url(#brass)"/>
  <rect class="ramp" x={window_x} y={middle_y - half / 2.0} width="52" height={half} rx="2"/>
  <rect class="window" x={window_x} y={middle_y - half / 2.0} width="17" height={half} rx="2"/>
}

pub view Ruler(scale: Scale) {
  <g class="ruler" aria-hidden="true">
    for position in 0..=scale.length by 100 {
      x = scale.x_of(position)
      is_numbered = position % 500 == 0
      <line x1={x} x2={x} y1={ruler_y} y2={ruler_y + (if is_numbered { 10.0 } else { 5.0 })}/>
      if is_numbered {
        <Magnified x={x} y={ruler_y + 10.0}>
          <text y="14">
            if position == 0 { "0 mm" } else { "{position / 10}" }
          </text>
        </Magnified>
      }
    }
  </g>
}
