// The controls above the bench, for the tube and for the selected hole.
import browser
import icons { Icon }
import ../rules/transposing { Direction }
import ../rules/whistle { Hole }
import ../state/dragging { Slider }
import ../state/workshop
import ./drawing { in_millimeters }

live chosen = workshop.selected.map(index => (index, workshop.current.holes[index]))
live is_full = workshop.current.holes.size == whistle.max_holes

pub view Tools() {
  <div class="tools">
    <div class="cluster">
      <SliderField
        slider={:tube}
        tenths={workshop.current.length}
        low={whistle.min_length}
        high={whistle.max_length}
        step={1}
      />
      <div class="pair">
        <TransposeButton direction={:down}/>
        <TransposeButton direction={:up}/>
      </div>
      <button class="small" disabled={@is_full} on.click={workshop.drill_next()}>
        <Icon class="drill-icon" name={icons.drill}/>"Drill a hole"
      </button>
    </div>
    if @chosen is some((index, hole)) {
      <HoleTools index={index} hole={hole}/>
    } else if not workshop.current.holes.is_empty() {
      <p>"Click a hole, or press Enter on it, to tune it or plug it."</p>
    }
  </div>
}

view TransposeButton(direction: Direction) {
  <button
    class="small"
    data-tip="Take the whole whistle {direction.name} a semitone"
    disabled={not workshop.can_transpose(direction)}
    on.click={workshop.transpose(direction)}
  >
    {direction.label}
  </button>
}

view HoleTools(index: Size, hole: Hole) {
  <div class="cluster selection">
    <strong>"Hole {index + 1}"</strong>
    <SliderField
      slider={:position}
      tenths={hole.position}
      low={whistle.head_length}
      high={workshop.current.length}
      step={1}
    />
    <SliderField
      slider={:width}
      tenths={2 * hole.radius}
      low={2 * whistle.min_radius}
      high={2 * whistle.max_radius}
      step={2}
    />
    <button
      class="small"
      data-tip="Slide this hole to its nearest note"
      on.click={workshop.tune_selected()}
    >
      "Tune"
    </button>
    <button class="small" data-tip="Fill this hole in" on.click={workshop.plug_selected()}>
      "Plug"
    </button>
  </div>
}

view SliderField(slider: Slider, tenths: Int, low: Int, high: Int, step: Int) {
  // A browser goes on with a slider's drag for as long as the field is there. So when the drag is
  // canceled, a new field takes its place, and its focus.
  live times_canceled = dragging.times_canceled(slider)
  var field: HTMLInputElement? = none

  // The browser has already moved the thumb, which goes back if its value doesn't count yet.
  fn slide(to: Int) {
    if not dragging.slide(slider, to) and @field is some(input) { input.value = "{tenths}" }
  }

  // With both of the pointer's handlers, the field would capture it and lose the browser's drag.
  <label on.pointermove={dragging.follow_slider(slider, event)}>
    <span class="caption">{slider.label} " " <b>{in_millimeters(tenths)}</b></span>
    <input
      type="range"
      key={@times_canceled}
      autofocus={@times_canceled > 0}
      aria-label={slider.label}
      aria-valuetext={in_millimeters(tenths)}
      min={low}
      max={high}
      step={step}
      value={tenths}
      on.mount={@field = element}
      on.pointerdown={dragging.press_slider(slider, event)}
      on.touchstart={dragging.begin_touch(slider, is_page_gliding(event.handle))}
      on.input={slide(value)}
      on.change={workshop.settle()}
      on.pointerup={dragging.release_slider(slider)}
      on.pointercancel={dragging.release_slider(slider, is_interrupted: true)}
      on.touchend={dragging.end_touch(slider)}
      on.touchcancel={dragging.end_touch(slider)}
    />
  </label>
}

// Nothing tells a page that it's gliding. But a browser marks a touch that starts during a glide as
// one that can't be canceled, so that's the sign.
fn is_page_gliding(touch_start: EventHandle) -> Bool {
  browser.event_of(touch_start)?.cancelable == false
}
