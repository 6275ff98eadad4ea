// Which holes have a finger on them, and which finger keys are down.
import ./workshop

// A key's hole opens when it's let go only if the key is `covering`. An `idle` one was held from
// before the page placed the fingers, or was pressed for something else, such as a menu.
type Key = idle | covering

// These go by a hole's index, and may name holes that the whistle doesn't have.
var keys_down = Map<Size, Key>()
var fingered = Set<Size>()

// Many keyboards can't report six keys at once, so a key can be made to stay down instead.
pub var has_sticky_keys = false

pub live fingers = List.filled_by(workshop.current.holes.size, hole => @fingered.has(hole))
pub live is_covering_by_key = @keys_down.any((_, key) => key == :covering)

pub fn toggle_sticky_keys() { @has_sticky_keys = not @has_sticky_keys }

// This moves no finger.
pub fn note_key_down(hole: Size) {
  if not @keys_down.has(hole) { @keys_down[hole] = :idle }
}

pub fn release_key(hole: Size) {
  if @keys_down.swap_remove(hole) == :covering { @fingered.swap_remove(hole) }
}

pub fn release_all_keys() {
  for hole in @keys_down.keys() { release_key(hole) }
}

// The keys that are down take over from any fingers that were put down some other way.
pub fn follow_keys() {
  make_every_key(:covering)
  @fingered = Set.of(@keys_down.keys())
}

pub fn toggle_finger(hole: Size) {
  if @fingered.has(hole) { @fingered.swap_remove(hole) } else { @fingered.add(hole) }
}

pub fn place_fingers(wanted: [Bool]) {
  make_every_key(:idle)
  @fingered = Set<Size>()
  for hole, is_covered in wanted {
    if is_covered { @fingered.add(hole) }
  }
}

fn make_every_key(state: Key) {
  for hole in @keys_down.keys() { @keys_down[hole] = state }
}
