// How far a player has got through a tune.
import ./chart { Tolerance }
import ./pitch { Note, Pitch, cents_from }

const hold_time = 200ms

// What the player's own breath is doing. It's `helped` if the page is blowing too.
pub type Effort = resting | helped | playing(Pitch)

// How the marked note is being held. It's `left_over` if it's still the last note's sound.
type Hold = not_yet | since(MonotonicTime) | left_over

// The mark is the index of the note to play, and goes past the last one when the tune is played.
pub type Practice { notes: List<Note>, tolerance: Tolerance, pub readonly mark: Size, hold: Hold }
  claim @mark <= @notes.size
  claim if @hold is :since(_) { @mark < @notes.size }

pub fn Practice.new(take notes: List<Note>, tolerance: Tolerance) -> Practice {
  claim result.notes == notes and result.tolerance == tolerance
  claim result.mark == 0 and result.hold == :not_yet

  Practice { notes, tolerance, mark: 0, hold: :not_yet }
}

// How much longer the marked note has to be held, if it's being held.
pub fn Practice.time_left(self, now: MonotonicTime) -> Duration? {
  :since(start) = @hold else return none
  hold_time - (now - start)
}

// Takes the last effort to have gone on until now, when this one begins.
pub fn Practice.hear(edit self, effort: Effort, now: MonotonicTime) {
  claim @notes == old @notes and @tolerance == old @tolerance

  // The mark moves by one note, and just when that note has been held for 0.2 seconds.
  spec was_held = has_lasted(old @hold, now)
  spec marked = old @mark + (if was_held { 1 } else { 0 })
  claim @mark == marked

  // A note is held just while the player alone is close enough to it, and it isn't left over.
  spec is_close = (old self).is_close(marked, effort)
  claim (@hold is :since(_)) == (is_close and @hold != :left_over)

  // No time counts from before a break, or from an earlier note, and an unbroken hold loses none.
  claim if @hold is :since(start) {
    if old @hold is :since(_) and not was_held { @hold == old @hold } else { start == now }
  }

  // One sound never passes a repeated note, and the page's blowing doesn't count as a break in it.
  spec is_repeated = was_held and (old @notes).get(marked) == (old @notes).get(marked - 1)
  claim (@hold == :left_over)
    == ((is_repeated or old @hold == :left_over) and (is_close or effort == :helped))

  if @time_left(now) is some(time) and time <= 0ms {
    @mark += 1
    @hold = if @notes.get(@mark) == @notes[@mark - 1] { :left_over } else { :not_yet }
  }

  if @is_on_note(effort) {
    if @hold == :not_yet { @hold = :since(now) }
  } else if not (@hold == :left_over and effort == :helped) {
    @hold = :not_yet
  }
}

spec fn has_lasted(hold: Hold, now: MonotonicTime) -> Bool {
  hold is :since(start) and now - start >= 200ms
}

spec fn Practice.is_close(self, index: Int, effort: Effort) -> Bool {
  0 <= index < @notes.size
    and effort is :playing(pitch)
    and (pitch - 100 * @notes[index]).abs() <= @tolerance
}

fn Practice.is_on_note(self, effort: Effort) -> Bool {
  note = @notes.get(@mark) else return false
  effort is :playing(pitch) and cents_from(note, pitch).abs() <= @tolerance
}
