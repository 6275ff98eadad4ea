// The controls above the bench, for the tube and for the selected hole.
import browser
import icons { Icon }
import ../rules/transposing { Direction }
import ../rules/whistle { Hole }
import ../state/workshop
import ./drawing { in_millimeters }

live chosen = workshop.selected.map(index => (index, workshop.current.holes[index]))
live is_full = workshop.current.holes.size == whistle.max_holes

pub view Tools() {
  <div class="tools">
    <div class="cluster">
      <Slider
        label="Tube"
        tenths={workshop.current.length}
        low={whistle.min_length}
        high={whistle.max_length}
        step={1}
        on.slide={workshop.cut(value)}
      />
      <div class="pair">
        <KeyChange label="Lower" way="down" direction={:lower}/>
        <KeyChange label="Higher" way="up" direction={:higher}/>
      </div>
      <button class="small" disabled={@is_full} on.click={workshop.drill_next()}>
        <Icon class="drill-icon" name={icons.drill}/>"Drill a hole"
      </button>
    </div>
    if @chosen is some((index, hole)) {
      <HoleTools index={index} hole={hole}/>
    } else if not workshop.current.holes.is_empty() {
      <p>"Click a hole, or press Enter on it, to tune it or plug it."</p>
    }
  </div>
}

view KeyChange(label: Str, way: Str, direction: Direction) {
  <button
    class="small"
    data-tip="Take the whole whistle {way} a semitone"
    disabled={not workshop.can_transpose(direction)}
    on.click={workshop.transpose(direction)}
  >
    {label}
  </button>
}

view HoleTools(index: Size, hole: Hole) {
  <div class="cluster selection">
    <strong>"Hole {index + 1}"</strong>
    <Slider
      label="Position"
      tenths={hole.position}
      low={whistle.head_length}
      high={workshop.current.length}
      step={1}
      on.slide={workshop.move_selected(value)}
    />
    <Slider
      label="Width"
      tenths={2 * hole.radius}
      low={2 * whistle.min_radius}
      high={2 * whistle.max_radius}
      step={2}
      on.slide={workshop.resize_selected(value / 2)}
    />
    <button
      class="small"
      data-tip="Slide this hole to its nearest note"
      on.click={workshop.tune_selected()}
    >
      "Tune"
    </button>
    <button class="small" data-tip="Fill this hole in" on.click={workshop.plug_selected()}>
      "Plug"
    </button>
  </div>
}

// What a touch looks like so far. A brake lands on a page that's still gliding, to stop it.
type Gesture = tap | drag | scroll | brake

// A browser moves a slider as soon as a finger lands on it, even if the finger goes on to scroll.
// So that value is held back until the touch has turned out to be a tap, or a drag along the
// slider.
data Touch { gesture: Gesture, held_back: Int? = none }

// How many pixels a tap may slip, along the slider and across it.
const slack_along = 4.0
const slack_across = 15.0

view Slider(label: Str, tenths: Int, low: Int, high: Int, step: Int, on.slide: Int) {
  var is_held = false
  var drags_canceled = 0
  var pressed_at = (0.0, 0.0)
  var touch: Touch? = none
  var field: HTMLInputElement? = none

  fn press(event: PointerEvent) {
    @is_held = true
    @pressed_at = (event.client_x, event.client_y)
  }

  // A browser doesn't let a page cancel a brake.
  fn begin_touch(start: Event?) {
    @touch = Touch { gesture: if start?.cancelable == false { :brake } else { :tap } }
  }

  fn follow(event: PointerEvent) {
    some(unsure) = edit @touch else return
    along = (event.client_x - @pressed_at.0).abs()
    across = (event.client_y - @pressed_at.1).abs()
    unsure.gesture = match unsure.gesture {
      :brake => :brake
      _ if along >= max(across, slack_along) => :drag
      _ if across > slack_across => :scroll
      else => :tap
    }
  }

  fn slide(to: Int) {
    if edit @touch is some(unsure) and unsure.gesture != :drag {
      unsure.held_back = to
      if @field is some(input) { input.value = "{tenths}" }
    } else {
      @touch = none
      on.slide(to)
    }
  }

  // This settles, since a touch that was held back or interrupted ends with no `change`.
  fn let_go(kept: [Gesture]) {
    @is_held = false
    if @touch is some(unsure) and not kept.has(unsure.gesture) { return }
    if @touch.take()?.held_back is some(to) { on.slide(to) }
    workshop.settle()
  }

  // A browser goes on with a slider's drag for as long as the field is there, so a new field takes
  // its place, and its focus.
  task cancel_drag {
    restart on workshop.takebacks

    if @is_held { @drags_canceled += 1 }
    @is_held = false
    @touch = none
  }

  // With both of the pointer's handlers, the field would capture it and lose the browser's drag.
  <label on.pointermove={follow(event)}>
    <span class="caption">{label} " " <b>{in_millimeters(tenths)}</b></span>
    <input
      type="range"
      key={@drags_canceled}
      autofocus={@drags_canceled > 0}
      aria-label={label}
      aria-valuetext={in_millimeters(tenths)}
      min={low}
      max={high}
      step={step}
      value={tenths}
      on.mount={@field = element}
      on.pointerdown={press(event)}
      on.touchstart={begin_touch(browser.event_of(event.handle))}
      on.input={slide(value)}
      on.change={workshop.settle()}
      on.pointerup={let_go([:tap, :drag])}
      on.pointercancel={let_go([:drag])}
      on.touchend={@touch = none}
      on.touchcancel={@touch = none}
    />
  </label>
}
