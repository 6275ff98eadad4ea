// How each tune would be played on the whistle that's on the bench.
import ../rules/tunes { Compass, Preference, Tune }
import ./charting
import ./performer

pub var preference = Preference.closest

pub live compass = Compass(charting.trials, charting.tolerance, @preference)
pub live arrangements = Tune.all.map(tune => (tune, @compass.arrange(tune)))

// A tune that's playing stops, or it would go on with the other fingerings.
pub fn prefer(chosen: Preference) {
  if chosen != @preference { performer.stop() }
  @preference = chosen
}
