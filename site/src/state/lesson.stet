// The tune that's being learned.
import ../rules/tunes { Tune }
import ./repertoire

pub var tune: Tune? = none

pub live arrangement = @tune.map(chosen => repertoire.compass.arrange(chosen))

pub fn open(chosen: Tune) { @tune = chosen }

pub fn close() { @tune = none }
