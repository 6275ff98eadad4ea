import widgets/toasts
import ./views/bench { Bench }
import ./views/chart_view { ChartView }

view Page() {
  <main>
    <header class="masthead">
      <hgroup>
        <h1>"Drill Your Own Whistle"</h1>
        <p>"Make some holes, play it, and see which odd fingerings it allows."</p>
      </hgroup>
    </header>
    <div class="stage dark">
      <section class="workbench" aria-label="Workbench"><Bench/></section>
    </div>
    <ChartView/>
    <toasts.ToastList/>
  </main>
}
