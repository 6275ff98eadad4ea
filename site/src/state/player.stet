// The fingers and the breath, and so the tone that the whistle is making.
import ../rules/acoustics { Register }
import ../rules/breath { Breath }
import ../rules/fingering { Fingering }
import ../rules/practice { Effort }
import ../rules/tunes { Grip, Step, Tune }
import ./charting
import ./workshop

const puff_time = 900ms

// The breath stops for this long after each note of a tune, so that a repeated one is heard twice.
const tonguing_time = 40ms

// The holes that have a finger on them. This may name holes that the whistle doesn't have.
var covered = Set<Size>()

// The finger keys that are down, and those of them that open their holes when they're let go. The
// others were held from before the page placed the fingers, or were pressed for something else.
var held_keys = Set<Size>()
var covering_keys = Set<Size>()

// Many keyboards can't report six keys at once, so a key can be made to stay down instead.
pub var has_sticky_keys = false

// Each way of blowing has its own breath, so that letting go of one leaves the others alone.
pub var pointer_breath: Breath? = none
pub var key_breath: Breath? = none
var page_breath: Breath? = none
pub var steady_breath: Breath? = none

// The tune that the page is playing.
pub var tune: Tune? = none

// The register that's sounding, or else the one that sounded last.
pub var last_register = Register.lower

pub live fingers = List.filled_by(workshop.current.holes.size, hole => @covered.has(hole))

pub live strength: Breath? =
  [@pointer_breath, @key_breath, @page_breath, @steady_breath].filter_map(it => it).first()

pub live tone = @strength.map(it => breath.blow(workshop.current, @fingers, it))

// The page is still performing in the gap after each of its notes.
pub live effort: Effort = match @tone {
  some(tone) if not perform.running => :playing(tone.pitch)
  _ if [@pointer_breath, @key_breath, @steady_breath].any(it => it is not none) => :helped
  else => :resting
}

task remember_register {
  restart on @tone

  if @tone is some(tone) { @last_register = tone.register }
}

pub fn toggle_finger(hole: Size) {
  stop_performing()
  if @covered.has(hole) { @covered.swap_remove(hole) } else { @covered.add(hole) }
}

pub fn hold_key(hole: Size) { @held_keys.add(hole) }

// The hand on the keys takes over from any fingers that were put down some other way.
pub fn press_key(hole: Size) {
  if @has_sticky_keys { return toggle_finger(hole) }
  stop_performing()
  hold_key(hole)
  @covering_keys = @held_keys
  @covered = @held_keys
}

pub fn release_key(hole: Size) {
  @held_keys.swap_remove(hole)
  if not @covering_keys.has(hole) { return }
  @covering_keys.swap_remove(hole)
  @covered.swap_remove(hole)
}

pub fn toggle_sticky_keys() { @has_sticky_keys = not @has_sticky_keys }

pub fn blow_by_pointer(amount: Breath?) {
  @pointer_breath = amount
  if amount is none { return }
  stop_performing()
  if @steady_breath is not none { @steady_breath = amount }
}

pub fn blow_by_key(amount: Breath?) {
  if amount is not none { stop_performing() }
  @key_breath = amount
}

pub fn blow_steadily(amount: Breath?) {
  stop_performing()
  @steady_breath = amount
}

pub fn stop_blowing() {
  stop_performing()
  @pointer_breath = none
  @key_breath = none
  @steady_breath = none
}

pub fn release_all_keys() {
  for hole in copy @held_keys { release_key(hole) }

  @key_breath = none
}

// A key that's let go in another window is never reported, and nobody wants a whistle left
// sounding.
task rest_when_away {
  loop {
    await Window.wait_for(["blur"])
    release_all_keys()
    stop_blowing()
  }
}

// Puts the fingers down, leaves them there, and blows for a moment.
pub fn puff(wanted: Fingering, register: Register) {
  @tune = none
  grip = Grip { fingering: wanted, breath: breath.for_register(register) }
  perform([(grip, puff_time)])
}

pub fn start_tune(chosen: Tune, steps: List<Step>) {
  stop_blowing()
  @tune = chosen
  perform(steps.map(step => (step.grip, step.time)))
}

action perform(notes: List<(Grip, Duration)>) {
  restart if running

  for (grip, time) in notes {
    place_fingers(grip.fingering)
    @page_breath = grip.breath
    await sleep(time - tonguing_time)
    @page_breath = none
    await sleep(tonguing_time)
  }

  @tune = none
}

fn place_fingers(wanted: [Bool]) {
  @covering_keys = Set<Size>()
  @covered = Set<Size>()
  for hole, is_covered in wanted {
    if is_covered { @covered.add(hole) }
  }
}

pub fn stop_performing() {
  perform.stop()
  @tune = none
  @page_breath = none
}

// Sounds a hole's note as it's worked on, unless the player is busy with a note of their own.
task sound_selected_hole {
  restart on workshop.current, workshop.selected

  stop_performing()
  hole = workshop.selected else return
  if @strength is none and @covering_keys.is_empty() {
    puff(fingering.plain(hole, workshop.current.holes.size), :lower)
  }
}

// A tighter tolerance may lock the tune that's playing, and take its Stop button away.
task stop_for_new_tolerance {
  restart on charting.tolerance

  stop_performing()
}
