import widgets/toasts
import widgets/tooltips
import ./chart/chart { Chart }
import ./designer
import ./panel/panel { Panel }
import ./schedule { Schedule }
import ./summary { Summary }

view Page() {
  <div class="app" on.keydown.escape={designer.cancel_drag()}>
    <header class="masthead">
      <hgroup>
        <h1>"Share Grant Designer"</h1>
        <p>"Set the terms, then drag life events along the staircase to see what they do."</p>
      </hgroup>
    </header>
    <main>
      <Chart/>
      <Panel/>
      <Summary/>
      <Schedule/>
    </main>
    <toasts.ToastList/>
    <tooltips.Tooltips/>
  </div>
}
