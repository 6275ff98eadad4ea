// The page playing the whistle by itself: a puff for one fingering, or a whole tune.
import ../rules/acoustics { Register }
import ../rules/breath { Breath }
import ../rules/fingering { Fingering }
import ../rules/tunes { Grip, Step, Tune }
import ./charting
import ./hand

const puff_time = 900ms

// The breath stops for this long after each note of a tune, so that a repeated one is heard twice.
const tonguing_time = 40ms

pub var page_breath: Breath? = none
pub var tune: Tune? = none

// This is true even in the gap after each note.
pub live is_performing = perform.running

// Puts the fingers down, leaves them there, and blows for a moment.
pub fn puff(wanted: Fingering, register: Register) {
  @tune = none
  perform([(Grip { fingering: wanted, register }, puff_time)])
}

pub fn play(chosen: Tune, steps: List<Step>) {
  @tune = chosen
  perform(steps.map(step => (step.grip, step.time)))
}

action perform(notes: List<(Grip, Duration)>) {
  restart if running

  for (grip, time) in notes {
    hand.place_fingers(grip.fingering)
    @page_breath = breath.for_register(grip.register)
    await sleep(time - tonguing_time)
    @page_breath = none
    await sleep(tonguing_time)
  }

  @tune = none
}

pub fn stop() {
  perform.stop()
  @tune = none
  @page_breath = none
}

// A tighter tolerance may lock the tune that's playing, and take its Stop button away.
task stop_for_new_tolerance {
  restart on charting.tolerance

  stop()
}
