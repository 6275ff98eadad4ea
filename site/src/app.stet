import widgets/shortcuts { Command }
import widgets/toasts
import widgets/tooltips
import ./state/player
import ./state/speaker
import ./state/workshop
import ./views/bench { Bench }
import ./views/catalog { Catalog }
import ./views/chart_view { ChartView }
import ./views/cutaway { Cutaway }
import ./views/keys { Keys }
import ./views/masthead { Masthead }
import ./views/mouth { Mouth }
import ./views/sheet { Sheet }
import ./views/songbook { Songbook }
import ./views/tools { Tools }

type Shortcut = undo | redo | cancel

const commands: List<Command<Shortcut>> = [
  Command { id: :undo, label: "Undo", keys: "mod+z" },
  Command { id: :redo, label: "Redo", keys: "mod+shift+z" },
  Command { id: :cancel, label: "Cancel", keys: "escape" },
]

var listener = shortcuts.Listener()

fn press(event: KeyEvent) {
  if not event.repeat { speaker.wake() }
  match @listener.press(event, commands) {
    some(:undo) => workshop.step_back()
    some(:redo) => workshop.step_forward()
    some(:cancel) => {
      workshop.abandon()
      player.stop_blowing()
    }
    none => keys.key_down(event)
  }
}

// On a touch screen, a browser only allows sound once a finger has been lifted.
view Page() {
  <main
    on.keydown={press(event)}
    on.keyup={keys.key_up(event)}
    on.pointerdown={if not event.touch { speaker.wake() }}
    on.pointerup={speaker.wake()}
  >
    <Masthead/>
    <div class="stage dark">
      <section class="workbench" aria-label="Workbench">
        <Tools/><Bench/><Cutaway/><Sheet/><Keys/>
      </section>
      <Mouth/>
    </div>
    <ChartView/>
    <Songbook/>
    <Catalog/>
    <toasts.ToastList/>
    <tooltips.Tooltips/>
  </main>
}
