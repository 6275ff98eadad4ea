// The player's own breath, and the tone that the whistle is making. Whatever the player does with a
// finger or a breath stops the page's performance.
import ../rules/acoustics { Register }
import ../rules/breath { Breath }
import ../rules/fingering
import ../rules/practice { Effort }
import ../rules/tunes { Step, Tune }
import ./hand
import ./performer
import ./workshop

// Each way of blowing has its own breath, so that letting go of one leaves the others alone.
pub var pointer_breath: Breath? = none
pub var key_breath: Breath? = none
pub var steady_breath: Breath? = none

// The register that's sounding, or else the one that sounded last.
pub var last_register = Register.lower

pub live strength: Breath? =
  [@pointer_breath, @key_breath, performer.page_breath, @steady_breath].filter_map(it => it).first()

pub live tone = @strength.map(it => breath.blow(workshop.current, hand.fingers, it))

pub live effort: Effort = match @tone {
  some(tone) if not performer.is_performing => :playing(tone.pitch)
  _ if [@pointer_breath, @key_breath, @steady_breath].any(it => it is not none) => :helped
  else => :resting
}

task remember_register {
  restart on @tone

  if @tone is some(tone) { @last_register = tone.register }
}

pub fn finger_on_screen(hole: Size) {
  performer.stop()
  hand.toggle_finger(hole)
}

pub fn finger_by_key(hole: Size) {
  performer.stop()
  if hand.has_sticky_keys { hand.toggle_finger(hole) } else { hand.follow_keys() }
}

pub fn blow_by_pointer(amount: Breath?) {
  @pointer_breath = amount
  if amount is none { return }
  performer.stop()
  if @steady_breath is not none { @steady_breath = amount }
}

pub fn blow_by_key(amount: Breath?) {
  if amount is not none { performer.stop() }
  @key_breath = amount
}

pub fn blow_steadily(amount: Breath?) {
  performer.stop()
  @steady_breath = amount
}

pub fn stop_blowing() {
  performer.stop()
  @pointer_breath = none
  @key_breath = none
  @steady_breath = none
}

pub fn listen_to(tune: Tune, steps: List<Step>) {
  stop_blowing()
  performer.play(tune, steps)
}

// A key that's let go in another window is never reported, and nobody wants a whistle left
// sounding.
task rest_when_away {
  loop {
    await Window.wait_for(["blur"])
    hand.release_all_keys()
    stop_blowing()
  }
}

// Sounds a hole's note as it's worked on, unless the player is busy with a note of their own.
task sound_selected_hole {
  restart on workshop.current, workshop.selected

  performer.stop()
  hole = workshop.selected else return
  if @strength is none and not hand.is_covering_by_key {
    performer.puff(fingering.plain(hole, workshop.current.holes.size), :lower)
  }
}
