import ./chart/staircase { Legend, Staircase }
import ./designer

view Page() {
  <div class="app">
    <header class="masthead">
      <hgroup>
        <h1>"Share Grant Designer"</h1>
        <p>"Set the terms, then drag life events along the staircase to see what they do."</p>
      </hgroup>
    </header>
    <main>
      <section class="sheet chart" aria-label="Staircase">
        <Legend/>
        <div class="timeline"><Staircase frame={designer.frame} history={designer.history}/></div>
      </section>
    </main>
  </div>
}
