// The fingers and the breath, and so the tone that the whistle is making.
import ../rules/breath { Breath }
import ./workshop

// The holes that have a finger on them. This may name holes that the whistle doesn't have.
var covered = Set<Size>()
var held_keys = Set<Size>()

// Many keyboards can't report six keys at once, so a key can be made to stay down instead.
pub var has_sticky_keys = false

// Each way of blowing has its own breath, so that letting go of one leaves the others alone.
pub var pointer_breath: Breath? = none
pub var key_breath: Breath? = none
pub var steady_breath: Breath? = none

pub live fingers = List.filled_by(workshop.current.holes.size, hole => @covered.has(hole))

pub live strength: Breath? =
  [@pointer_breath, @key_breath, @steady_breath].filter_map(it => it).first()

pub live tone = @strength.map(it => breath.blow(workshop.current, @fingers, it))

pub fn toggle_finger(hole: Size) {
  if @covered.has(hole) { @covered.swap_remove(hole) } else { @covered.add(hole) }
}

// The hand on the keys takes over from any fingers that were put down some other way.
pub fn press_key(hole: Size) {
  if @has_sticky_keys { return toggle_finger(hole) }
  @held_keys.add(hole)
  @covered = @held_keys
}

pub fn release_key(hole: Size) {
  if not @held_keys.has(hole) { return }
  @held_keys.swap_remove(hole)
  @covered.swap_remove(hole)
}

pub fn toggle_sticky_keys() { @has_sticky_keys = not @has_sticky_keys }

pub fn blow_by_pointer(amount: Breath?) {
  @pointer_breath = amount
  if amount is not none and @steady_breath is not none { @steady_breath = amount }
}

pub fn blow_by_key(amount: Breath?) { @key_breath = amount }

pub fn blow_steadily(amount: Breath?) { @steady_breath = amount }

pub fn stop_blowing() {
  @pointer_breath = none
  @key_breath = none
  @steady_breath = none
}

pub fn release_all_keys() {
  for hole in copy @held_keys { release_key(hole) }

  @key_breath = none
}

// A key that's let go in another window is never reported, and nobody wants a whistle left
// sounding.
task rest_when_away {
  loop {
    await Window.wait_for(["blur"])
    release_all_keys()
    stop_blowing()
  }
}
