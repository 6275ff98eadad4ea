import icons { Icon }
import widgets/shortcuts { Command }
import widgets/toasts
import ./state/player
import ./state/speaker
import ./state/workshop
import ./views/bench { Bench }
import ./views/catalog { Catalog }
import ./views/chart_view { ChartView }
import ./views/cutaway { Cutaway }
import ./views/keys { Keys }
import ./views/mouth { Mouth }
import ./views/songbook { Songbook }
import ./views/tools { Tools }

type Shortcut = undo | redo | cancel

const commands: List<Command<Shortcut>> = [
  Command { id: :undo, label: "Undo", keys: "mod+z" },
  Command { id: :redo, label: "Redo", keys: "mod+shift+z" },
  Command { id: :cancel, label: "Cancel", keys: "escape" },
]

var listener = shortcuts.Listener()

fn press(event: KeyEvent) {
  if not event.repeat { speaker.wake() }
  match @listener.press(event, commands) {
    some(:undo) => workshop.step_back()
    some(:redo) => workshop.step_forward()
    some(:cancel) => {
      workshop.abandon()
      player.stop_blowing()
    }
    none => keys.key_down(event)
  }
}

// A finger only counts as leave to make sound once it has been lifted.
view Page() {
  <main
    on.keydown={press(event)}
    on.keyup={keys.key_up(event)}
    on.pointerdown={if not event.touch { speaker.wake() }}
    on.pointerup={speaker.wake()}
  >
    <Masthead/>
    <div class="stage dark">
      <section class="workbench" aria-label="Workbench"><Tools/><Bench/><Cutaway/><Keys/></section>
      <Mouth/>
    </div>
    <ChartView/>
    <Songbook/>
    <Catalog/>
    <toasts.ToastList/>
  </main>
}

view Masthead() {
  <header class="masthead">
    <hgroup>
      <h1>"Drill Your Own Whistle"</h1>
      <p>"Make some holes, play it, and see which odd fingerings it allows."</p>
    </hgroup>
    <div class="row">
      <button
        class="ghost icon"
        aria-label="Undo"
        title="Undo"
        disabled={not workshop.can_undo}
        on.click={workshop.step_back()}
      >
        <Icon name={icons.undo_2}/>
      </button>
      <button
        class="ghost icon"
        aria-label="Redo"
        title="Redo"
        disabled={not workshop.can_redo}
        on.click={workshop.step_forward()}
      >
        <Icon name={icons.redo_2}/>
      </button>
      <button
        class="ghost icon"
        aria-label="Mute"
        title="Mute"
        aria-pressed={speaker.is_muted}
        on.click={speaker.toggle_mute()}
      >
        <Icon name={if speaker.is_muted { icons.volume_x } else { icons.volume_2 }}/>
      </button>
    </div>
  </header>
}
