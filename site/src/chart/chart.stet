// The staircase, with the totals above it.
import ../designer
import ./readout { Cursor, Readout }
import ./staircase { Legend, Staircase }

pub view Chart() {
  var cursor: Size? = none

  (frame, history) = (designer.frame, designer.history)

  <section class="sheet chart" aria-label="Staircase">
    <Readout frame={frame} history={history} cursor={@cursor}/>
    <Legend/>
    <div class="timeline">
      <Staircase frame={frame} history={history}>
        <Cursor frame={frame} history={history} day={edit @cursor}/>
      </Staircase>
    </div>
  </section>
}
