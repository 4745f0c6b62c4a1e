// The staircase, with the totals above it and the life events below.
import ../cards { AddButtons, Cards }
import ../designer
import ../editing/editor
import ./flags { Flags, headroom_rem }
import ./readout { Cursor, Readout }
import ./staircase { Legend, Staircase }

pub view Chart() {
  var cursor: Size? = none

  (frame, history) = (designer.frame, designer.history)

  <section class="sheet chart" aria-label="Staircase">
    <Readout
      frame={frame}
      history={history}
      cursor={if editor.drag is none { @cursor } else { none }}
    />
    <div
      class="timeline"
      style.padding-top="{headroom_rem(history.story)}rem"
      style.--label-length={frame.levels().map(level => level.shares.char_count()).max() else 0}
    >
      <Staircase frame={frame} history={history}>
        <Cursor frame={frame} history={history} day={edit @cursor}/>
        <Flags frame={frame} history={history}/>
      </Staircase>
    </div>
    <div class="under-chart">
      <Legend/>
      <div class="row"><AddButtons/></div>
    </div>
    <Cards/>
  </section>
}
