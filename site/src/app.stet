import ./chart/chart { Chart }
import ./panel/panel { Panel }

view Page() {
  <div class="app">
    <header class="masthead">
      <hgroup>
        <h1>"Share Grant Designer"</h1>
        <p>"Set the terms, then drag life events along the staircase to see what they do."</p>
      </hgroup>
    </header>
    <main>
      <Chart/>
      <Panel/>
    </main>
  </div>
}
