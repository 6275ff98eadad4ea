// The tune that's being learned, and how far the player has got.
import ../rules/practice { Practice }
import ../rules/tunes { Step, Tune }
import ./charting
import ./player
import ./repertoire
import ./workshop

pub var tune: Tune? = none
var progress = Practice([], 0)

pub live arrangement = @tune.map(chosen => repertoire.compass.arrange(chosen))
pub live mark = @progress.mark

live steps: List<Step> = if @arrangement is some(:playable(found)) { found } else { [] }

pub fn open(chosen: Tune) {
  @tune = chosen
  start_again()
}

pub fn close() { @tune = none }

fn start_again() {
  @progress = Practice(@steps.map(step => step.note), charting.tolerance)
  listen()
}

task follow_changes {
  restart on @tune, workshop.current, charting.tolerance, repertoire.preference

  start_again()
}

task follow_player {
  restart on player.effort

  listen()
}

// A note that's held is heard again when its time is up.
action listen() {
  restart if running

  loop {
    now = Clock.monotonic()
    @progress.hear(player.effort, now)
    await sleep(@progress.time_left(now) else return)
  }
}
