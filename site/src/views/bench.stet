// The whistle seen from above, where holes are drilled.
import ../rules/maker
import ../rules/pitch
import ../rules/whistle
import ../state/dragging
import ../state/workshop
import ./drawing { Scale, in_millimeters }
import ./lettering { Magnified }
import ./tube { Ruler, Tube }

// The labels stand on this line.
const labels_y = 58.0

// These are as they'd be with no zoom.
const label_height = 74.0
const label_gap = 62.0
const row_title_width = 34.0
const hint_width = 300.0

// How far from the middle of the tube a click still drills it.
const reach = 40.0

// How much further off than a mouse a finger can take hold of a hole.
const finger_margin = 14.0

// Where on the tube the pointer is hovering.
var aim: Int? = none

live scale = Scale { length: workshop.current.length }

live top = labels_y - label_height * lettering.zoom
live height = 158.0 + 18.0 * lettering.zoom - @top
live label_xs = place_labels(workshop.current.holes.map(hole => @scale.x_of(hole.position)))

fn place_labels(hole_xs: [F64]) -> List<F64> {
  from = row_title_width * lettering.zoom
  gap = min(label_gap * lettering.zoom, (drawing.width - from) / F64(whistle.max_holes))
  drawing.spread(hole_xs, gap, from: from)
}

fn position_under(event: PointerEvent) -> Int? {
  zoom = drawing.width / event.width
  if (@top + event.y * zoom - tube.middle_y).abs() > reach { return none }
  @scale.position_at(event.x * zoom)
}

fn hover(event: PointerEvent) {
  dragging.follow_hole(event, @scale.size_of(1) * event.width / drawing.width)
  @aim = if event.touch or dragging.is_holding_hole { none } else { position_under(event) }
}

// The new hole takes the focus, as an old one does when it's clicked, so that it has the keys.
fn drill(event: PointerEvent) {
  position = position_under(event) else return
  if workshop.drill(position) is some(index) { Window.focus("hole-{index}") }
}

// The arrow keys move a hole by half a millimeter, or by a tenth with Shift, and change its width.
// Delete and Backspace plug it. Enter picks it, which the focus mustn't, since the way from a hole
// to its tools goes past the others.
fn nudge(index: Size, event: KeyEvent) {
  if event.key == "Enter" { return workshop.select(index) }
  if not (event.key.starts_with("Arrow") or event.key is "Delete" | "Backspace") { return }
  event.prevent_default()
  workshop.select(index)
  hole = workshop.current.holes[index]
  step = if event.shift { 1 } else { 5 }
  match event.key {
    "ArrowLeft" => workshop.move_selected(hole.position - step)
    "ArrowRight" => workshop.move_selected(hole.position + step)
    "ArrowUp" => workshop.resize_selected(hole.radius + 1)
    "ArrowDown" => workshop.resize_selected(hole.radius - 1)
    else => if not event.repeat { workshop.plug_selected() }
  }

  workshop.settle()
}

// The left and right ends of where a finger picks a hole. They never pass halfway to a neighbor.
fn touch_span(holes: [whistle.Hole], index: Size) -> (F64, F64) {
  margin = @scale.size_of(whistle.min_gap) + finger_margin
  (near, far) = (@scale.x_of(holes[index].near_edge()), @scale.x_of(holes[index].far_edge()))
  previous = holes[..index].last().map(other => @scale.x_of(other.far_edge())) else -F64.infinity()
  next = holes.get(index + 1).map(other => @scale.x_of(other.near_edge())) else F64.infinity()
  (max(near - margin, (previous + near) / 2.0), min(far + margin, (far + next) / 2.0))
}

pub view Bench() {
  <svg
    id="bench"
    viewBox="0 {@top} {drawing.width} {@height}"
    role="group"
    aria-label="The whistle, from above"
    class.aiming={@aim is not none}
    on.pointermove={hover(event)}
    on.pointerup={dragging.release_hole(event)}
    on.pointercancel={dragging.release_hole(event, is_interrupted: true)}
    on.pointerleave={@aim = none}
  >
    <Tube scale={@scale}/>
    <Ruler scale={@scale}/>
    // The keyboard drills with the button above the bench.
    <rect
      role="presentation"
      y={@top}
      width={drawing.width}
      height={@height}
      fill="transparent"
      on.click={drill(event)}
    />
    for index, hole in workshop.current.holes key index {
      <DrilledHole index={index} hole={hole}/>
    }
    if @label_xs.first() is some(first) {
      <Magnified x={first} y={labels_y}>
        <text class="row-title" aria-hidden="true" x="-26" y="-20">"hard"</text>
      </Magnified>
    }
    // The hint makes way for a hole's label.
    if @label_xs.first() is some(first) and first > hint_width * lettering.zoom {
      <Magnified x={drawing.beak_x} y={labels_y}>
        <text class="hint" y="-38">"Drag a hole sideways to move it,"</text>
        <text class="hint" y="-19">"or up to widen it."</text>
      </Magnified>
    }
    if @aim is some(position) {
      <Preview position={position}/>
    } else if workshop.current.holes.is_empty() {
      <text class="invitation" x="640" y="44">"Click the brass to drill your first hole"</text>
    }
  </svg>
}

view DrilledHole(index: Size, hole: whistle.Hole) {
  x = @scale.x_of(hole.position)
  radius = @scale.size_of(hole.radius)
  label_x = @label_xs.get(index) else x

  if index >= workshop.current.holes.size { return }

  sounded = maker.pitch_at(workshop.current, index)
  hard_cents = pitch.in_cents(maker.octave_error(workshop.current, index))
  (left, right) = touch_span(workshop.current.holes, index)

  <g
    id="hole-{index}"
    class="hole"
    class.selected={workshop.selected == index}
    role="slider"
    tabindex="0"
    aria-label="Hole {index + 1}"
    aria-valuemin="0"
    aria-valuemax={@scale.length}
    aria-valuenow={hole.position}
    aria-valuetext="{in_millimeters(2 * hole.radius)} wide at {in_millimeters(hole.position)}, {pitch.describe(sounded)}"
    aria-description="{hard_cents} from its octave, blown hard"
    on.keydown={nudge(index, event)}
    on.pointerdown={dragging.press_hole(index, event)}
    on.pointermove={}
  >
    <path
      class="leader"
      d="M {label_x} {labels_y - 14.0 * lettering.zoom} L {x} {labels_y} V {tube.middle_y - radius}"
    />
    <Magnified x={label_x} y={labels_y}>
      <text class="note" y="-53">{pitch.name(sounded)}</text>
      <text class="cents" y="-36">{pitch.tuning(sounded)}</text>
      <text class="hard-cents" y="-20">{hard_cents}</text>
    </Magnified>
    <ellipse
      class="grip"
      cx={x}
      cy={tube.middle_y}
      rx={radius + @scale.size_of(whistle.min_gap)}
      ry={reach}
    />
    <rect
      class="touch"
      x={left}
      y={tube.middle_y - reach - finger_margin}
      width={right - left}
      height={2.0 * (reach + finger_margin)}
    />
    <circle class="opening" cx={x} cy={tube.middle_y} r={radius}/>
  </g>
}

view Preview(position: Int) {
  sounded = maker.foretell(workshop.current, workshop.hole_at(position)) else return
  x = @scale.x_of(position)

  <g class="preview">
    <circle cx={x} cy={tube.middle_y} r={@scale.size_of(workshop.bit_radius)}/>
    <g transform="translate({min(x, drawing.width - 84.0)} 158)">
      <rect x="-82" y="-14" width="164" height="28" rx="14"/>
      <text y="5">"{pitch.describe(sounded)} at {in_millimeters(position)}"</text>
    </g>
  </g>
}
