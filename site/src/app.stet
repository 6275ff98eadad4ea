import widgets/toasts
import widgets/tooltips
import ./state/speaker
import ./views/bench { Bench }
import ./views/catalog { Catalog }
import ./views/chart_view { ChartView }
import ./views/cutaway { Cutaway }
import ./views/keyboard
import ./views/keys { Keys }
import ./views/masthead { Masthead }
import ./views/mouth { Mouth }
import ./views/sheet { Sheet }
import ./views/songbook { Songbook }
import ./views/tools { Tools }

// On a touch screen, a browser only allows sound once a finger has been lifted.
view Page() {
  <main
    on.mount={keyboard.track_keys()}
    on.keydown={keyboard.press(event)}
    on.keyup={keyboard.release(event)}
    on.pointerdown={if not event.touch { speaker.wake() }}
    on.pointerup={speaker.wake()}
  >
    <Masthead/>
    <div class="stage dark">
      <section class="workbench" aria-label="Workbench">
        <Tools/><Bench/><Cutaway/><Sheet/><Keys/>
      </section>
      <Mouth/>
    </div>
    <ChartView/>
    <Songbook/>
    <Catalog/>
    <toasts.ToastList/>
    <tooltips.Tooltips/>
  </main>
}
