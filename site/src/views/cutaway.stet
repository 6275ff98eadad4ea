// The whistle cut open from the side, with the fingers on it and the wave inside.
import ../rules/acoustics
import ../rules/air_column { Wave, millimeters }
import ../rules/whistle { Hole }
import ../state/hand
import ../state/player
import ../state/workshop
import ./drawing { Scale, beak_x, foot_x, window_x }
import ./keyboard
import ./lettering { Magnified }

// The bore is drawn wider than it is, to give the wave room.
const bottom = 150.0
const roof_y = 58.0
const floor_y = 142.0
const middle_y = (roof_y + floor_y) / 2.0
const wave_height = 37.0
const wave_points = 120
const window_width = 20.0

// These are as they'd be with no zoom.
const finger_height = 52.0
const cap_gap = 27.0
const title_width = 105.0

live scale = Scale { length: workshop.current.length }
live top = roof_y - finger_height * lettering.zoom
live hole_xs = workshop.current.holes.map(hole => @scale.x_of(hole.position))
live cap_xs = drawing.spread(@hole_xs, cap_gap * lettering.zoom)
live register = player.tone?.register else :lower
live outline = trace(acoustics.wave_of(workshop.current, hand.fingers, @register), @scale)

// The wave's pressure along the tube as SVG points, about the line y = 0.
fn trace(wave: Wave, drawn: Scale) -> Text {
  positions = List.filled_by(wave_points + 1, i => drawn.length * i / wave_points)
  pressures = positions.map(position => wave.pressure_at(millimeters(position)))
  peak = pressures.map(pressure => pressure.abs()).max() else 1.0

  // A wave is turned so that it always starts upward, and doesn't flip from note to note.
  stretch = -wave_height.copysign(pressures[0]) / peak
  points = List.filled_by(positions.size, i => {
    "{drawn.x_of(positions[i]).to_fixed(1)},{(pressures[i] * stretch).to_fixed(1)}"
  })

  points.join(" ")
}

// The top of the tube, as an SVG path that has a gap at each hole.
fn roof(holes: [Hole], drawn: Scale) -> Text {
  gaps =
    holes.map(hole => "H {drawn.x_of(hole.near_edge())} M {drawn.x_of(hole.far_edge())} {roof_y}")
  "M {drawn.x_of(whistle.head_length)} {roof_y} {gaps.join(" ")} H {foot_x}"
}

pub view Cutaway() {
  <svg
    id="cutaway"
    viewBox="0 {@top} {drawing.width} {bottom - @top}"
    role="img"
    aria-label="The pressure wave inside the whistle"
    class.blowing={player.tone is not none}
    class.upper={@register == :upper}
  >
    <rect class="bore" x={window_x} y={roof_y} width={foot_x - window_x} height={floor_y - roof_y}/>
    <StandingWave/>
    <path
      class="wall"
      d="{roof(workshop.current.holes, @scale)} M {window_x} {floor_y} H {foot_x}"
    />
    <Mouthpiece/>
    for index, hole in workshop.current.holes key index { <Finger index={index} hole={hole}/> }
    // The title makes way for a finger.
    if @cap_xs.all(x => x > title_width * lettering.zoom) {
      <Magnified x={beak_x} y={38.0}>
        <text class="title" y="-17">"The pressure"</text>
        <text class="title">"wave inside"</text>
      </Magnified>
    }
  </svg>
}

view StandingWave() {
  <g transform="translate(0 {middle_y})">
    for side in [1, -1] {
      <polygon
        class="envelope"
        transform="scale(1 {side})"
        points="{window_x},0 {@outline} {foot_x},0"
      />
    }
    for echo in 0..4 {
      <polyline
        class="wave"
        points={@outline}
        style.animation-delay="{echo * 45 - 150}ms"
        style.opacity={1.0 / F64(1 + 2 * echo)}
      />
    }
  </g>
}

view Mouthpiece() {
  brass_x = @scale.x_of(whistle.head_length)

  <path class="head" d="M {beak_x} {roof_y - 4.0} H {window_x} v 7 H {beak_x} Z"/>
  <path class="head" d="M {window_x + window_width} {roof_y + 4.0} l 34 -8 H {brass_x} v 8 Z"/>
  <path
    class="head"
    d="M {beak_x} {roof_y + 12.0} H {window_x} V {floor_y - 4.0} H {brass_x} v 8 H 76 Q 66 {roof_y + 30.0} {beak_x} {roof_y + 24.0} Z"
  />
  <path class="jet" d="M 0 {roof_y + 7.5} H {window_x} q 16 0 34 -24"/>
}

// A cap moves aside if it's crowded, so a line joins it to the pad that covers its hole.
view Finger(index: Size, hole: Hole) {
  is_down = hand.fingers.get(index) == true
  x = @scale.x_of(hole.position)
  cap_x = (@cap_xs.get(index) else x) - x
  half = @scale.size_of(hole.radius + whistle.min_gap / 3)

  <g class="finger" class.down={is_down} transform="translate({x} {roof_y})">
    <line class="stem" x1={cap_x} y1={-18.0 * lettering.zoom} y2="-5"/>
    if is_down {
      <rect class="pad" x={-half} y="-8" width={2.0 * half} height="11" rx="3"/>
    } else {
      <path class="jet" d="M -3 8 q 0 -14 -12 -24 M 3 8 q 0 -14 12 -24"/>
    }
    <Magnified x={cap_x} y={0.0}>
      <g class="tip">
        <rect x="-11" y="-43" width="22" height="26" rx="11"/>
        <text y="-25">{keyboard.caps[index]}</text>
      </g>
    </Magnified>
  </g>
}
