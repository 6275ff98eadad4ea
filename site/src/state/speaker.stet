// Keeps the synthesizer, on the browser's audio thread, playing whatever the player is.
import browser
import sound
import widgets/toasts
import ../rules/synth { Synth }
import ./player

var audio: AudioContext? = none
pub var is_muted = false

live audible = if @is_muted { none } else { player.tone }

// Only test/sound.py hears the speaker, but every page test checks what's meant for it.
tested claim @audible == player.tone or (@is_muted and @audible is none)
tested claim if @is_muted { @audible is none }

pub fn toggle_mute() { @is_muted = not @is_muted }

// A browser allows sound only after a click or a key press, and may suspend it again later.
pub action wake() {
  overlap if running

  if @audio is none and window.supports("AudioContext") { @audio = AudioContext() }
  context = @audio else return
  if context.state != :running {
    await context.resume() catch _ { report_silence() }
  }
}

task follow_player {
  run while @audio is not none

  context = @audio else return
  sample_rate = F64(context.sample_rate)
  var (node, kept) =
    await sound.keep(context, () => Synth(sample_rate), Synth.fill) else return report_silence()

  node.connect(context.destination)
  loop {
    tone = @audible
    await kept.run((edit it) => it.play(tone))
    await until @audible != tone
  }
}

fn report_silence() {
  toasts.show("This browser wouldn't start the sound. The page has to be on https.", kind: :error)
}
