// The pad that the pointer blows with, and the tuner that shows what comes out.
import ../rules/breath { Breath, Zone }
import ../rules/pitch { cents_from, nearest_note }
import ../state/player

const arrow_step = 5

// The pointer that's pressing the pad.
var blower: Int? = none

fn breath_at(event: PointerEvent) -> Breath {
  ((1.0 - event.y / event.height) * F64(breath.strongest)).ceil()
    .to_int_clamped(1, breath.strongest)
}

fn start(event: PointerEvent) {
  if event.button != 0 { return }
  @blower = event.id
  player.blow_by_pointer(breath_at(event))
}

fn follow(event: PointerEvent) {
  if @blower == event.id and player.pointer_breath is not none {
    player.blow_by_pointer(breath_at(event))
  }
}

fn finish(event: PointerEvent) {
  if @blower != event.id { return }
  @blower = none
  player.blow_by_pointer(none)
}

fn step_steady_breath(change: Int) {
  player.blow_steadily(Breath.of(min((player.steady_breath else 0) + change, breath.strongest)))
}

pub view Mouth() {
  is_steady = player.steady_breath is not none

  <section id="mouth" class="mouth" aria-label="Blowing">
    <Tuner/>
    <div
      id="breath"
      role="slider"
      tabindex="0"
      aria-label="Breath"
      aria-orientation="vertical"
      aria-valuemin="0"
      aria-valuemax={breath.strongest}
      aria-valuenow={player.strength else 0}
      on.pointerdown={start(event)}
      on.pointermove={follow(event)}
      on.pointerup={finish(event)}
      on.pointercancel={finish(event)}
      on.keydown.up.prevent={step_steady_breath(arrow_step)}
      on.keydown.down.prevent={step_steady_breath(-arrow_step)}
    >
      <div
        class="level"
        class.blowing={player.strength is not none}
        style.height="{player.strength else 0}%"
      ></div>
      for zone in Zone.all {
        <div class="zone {zone.name}" style.height="{zone.ceiling - zone.floor}%">
          {zone.label}
          <small>{effect(zone)}</small>
        </div>
      }
    </div>
    <button
      class="small toggle"
      aria-pressed={is_steady}
      on.click={player.blow_steadily(if is_steady { none } else { breath.normal })}
    >
      "Keep blowing"
    </button>
  </section>
}

table effect(zone: Zone) -> Str {
  :soft   => "a little flat"
  :normal => "as charted"
  :strong => "a little sharp"
  :hard   => "upper octave"
}

view Tuner() {
  <div class="tuner">
    if player.tone is some(tone) {
      <strong>{pitch.name(tone.pitch)}</strong>
      <span>"{pitch.tuning(tone.pitch)} {pitch.in_hertz(tone.pitch)}"</span>
      <div class="dial">
        <div
          class="needle"
          style.left="{50 + cents_from(nearest_note(tone.pitch), tone.pitch)}%"
        ></div>
      </div>
    } else {
      <strong class="silent">"Breath"</strong>
      <span>"Hold the pad to blow"</span>
      <div class="dial"></div>
    }
  </div>
}
