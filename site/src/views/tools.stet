// The controls above the bench, for the tube and for the selected hole.
import icons { Icon }
import ../rules/transposing { Direction }
import ../rules/whistle { Hole }
import ../state/workshop
import ./drawing { in_millimeters }

live chosen = workshop.selected.map(index => (index, workshop.current.holes[index]))
live is_full = workshop.current.holes.size == whistle.max_holes

pub view Tools() {
  <div class="tools">
    <div class="cluster">
      <Slider
        label="Tube"
        tenths={workshop.current.length}
        low={whistle.min_length}
        high={whistle.max_length}
        step={1}
        on.slide={workshop.cut(value)}
      />
      <div class="pair">
        <KeyChange label="Lower" way="down" direction={:lower}/>
        <KeyChange label="Higher" way="up" direction={:higher}/>
      </div>
      <button class="small" disabled={@is_full} on.click={workshop.drill_next()}>
        <Icon class="drill-icon" name={icons.drill}/>"Drill a hole"
      </button>
    </div>
    if @chosen is some((index, hole)) {
      <HoleTools index={index} hole={hole}/>
    } else if not workshop.current.holes.is_empty() {
      <p>"Click a hole, or press Enter on it, to tune it or plug it."</p>
    }
  </div>
}

view KeyChange(label: Str, way: Str, direction: Direction) {
  <button
    class="small"
    data-tip="Take the whole whistle {way} a semitone"
    disabled={not workshop.can_transpose(direction)}
    on.click={workshop.transpose(direction)}
  >
    {label}
  </button>
}

view HoleTools(index: Size, hole: Hole) {
  <div class="cluster selection">
    <strong>"Hole {index + 1}"</strong>
    <Slider
      label="Position"
      tenths={hole.position}
      low={whistle.head_length}
      high={workshop.current.length}
      step={1}
      on.slide={workshop.move_selected(value)}
    />
    <Slider
      label="Width"
      tenths={2 * hole.radius}
      low={2 * whistle.min_radius}
      high={2 * whistle.max_radius}
      step={2}
      on.slide={workshop.resize_selected(value / 2)}
    />
    <button
      class="small"
      data-tip="Slide this hole to its nearest note"
      on.click={workshop.tune_selected()}
    >
      "Tune"
    </button>
    <button class="small" data-tip="Fill this hole in" on.click={workshop.plug_selected()}>
      "Plug"
    </button>
  </div>
}

// A touch that's interrupted ends with no `change`.
view Slider(label: Str, tenths: Int, low: Int, high: Int, step: Int, on.slide: Int) {
  var is_held = false
  var drags_canceled = 0

  // A browser goes on with a slider's drag for as long as the field is there, so a new field takes
  // its place, and its focus.
  task cancel_drag {
    restart on workshop.takebacks

    if @is_held { @drags_canceled += 1 }
    @is_held = false
  }

  <label>
    <span class="caption">{label} " " <b>{in_millimeters(tenths)}</b></span>
    <input
      type="range"
      key={@drags_canceled}
      autofocus={@drags_canceled > 0}
      aria-label={label}
      aria-valuetext={in_millimeters(tenths)}
      min={low}
      max={high}
      step={step}
      value={tenths}
      on.pointerdown={@is_held = true}
      on.pointerup={@is_held = false}
      on.input={on.slide(value)}
      on.change={workshop.settle()}
      on.pointercancel={
        @is_held = false
        workshop.settle()
      }
    />
  </label>
}
