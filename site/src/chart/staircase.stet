// Draws the staircase. Only the steps are SVG, stretched to fit. The rest is placed by percentages,
// so that text and hatching keep their size on any screen.
import ../designer
import ../rules/history { History }
import ../rules/standing
import ../words/say
import ./frame { Frame }
import ./outline

// `children` are laid over the plot.
pub view Staircase(frame: Frame, history: History, children: view()) {
  <div class="plot">
    for level in frame.levels() {
      <div class="gridline" style.bottom="{level.percent}%" aria-hidden="true">
        <div><b>"{level.percent}%"</b><span>{level.shares}</span></div>
      </div>
    }
    <Periods frame={frame} history={history}/>
    <Forfeited frame={frame} history={history}/>
    <Steps frame={frame} history={history}/>
    children()
  </div>
  <div class="axis" aria-hidden="true">
    for tick in frame.ticks() {
      <div class="tick" style.left="{frame.x(tick.day)}%">
        <b>{tick.elapsed}</b>
        <span>{tick.date}</span>
      </div>
    }
  </div>
}

pub view Steps(frame: Frame, history: History) {
  live vested = outline.stairs(frame, history, gains => gains.total())
  live scheduled = outline.stairs(frame, history, gains => gains.scheduled)
  live planned = outline.stairs(frame, designer.uneventful, gains => gains.total())

  <svg
    class="steps"
    viewBox="0 0 {frame.days} 100"
    preserveAspectRatio="none"
    role="img"
    aria-label="A staircase that climbs to {say.shares(history.outcome().vested)}"
  >
    if @vested != @scheduled { <path class="early-area" d={outline.filled(@vested)}/> }
    <path class="scheduled-area" d={outline.filled(@scheduled)}/>
    <path class="planned-line" d={@planned}/>
    <path class="vested-line" d={@vested}/>
  </svg>
}

view Forfeited(frame: Frame, history: History) {
  outcome = history.outcome()

  if outcome.forfeited > 0 {
    <div
      class="forfeited-area"
      style.left="{frame.x(history.outcome_day())}%"
      style.height="{frame.y(outcome.vested)}%"
    ></div>
  }
}

view Periods(frame: Frame, history: History) {
  (terms, story) = (history.plan.terms, history.story)

  if terms.cliff_months > 0 {
    <Period frame={frame} class="waiting" label="Waiting period" from={0} to={history.cliff_day()}/>
  }
  if history.protected_from() is some(day) {
    <Period
      frame={frame}
      class="protection"
      label="Protected"
      from={day}
      to={standing.protection_end(terms, day)}
    />
  }
  for i, leave in story.leaves key i {
    <Period frame={frame} class="leave" label="" from={leave.from} to={leave.back()}/>
  }
}

view Period(frame: Frame, label: Str, from: Int, to: Int, ...div) {
  <div class="period" style.left="{frame.x(from)}%" style.width="{frame.width(from, to)}%" ...>
    <span aria-hidden="true">{label}</span>
  </div>
}

pub view Legend() {
  <ul class="legend" aria-label="Legend">
    <li class="vested">"On schedule"</li>
    <li class="early">"Released early"</li>
    <li class="forfeited">"Forfeited"</li>
    <li class="planned">"If nothing happened"</li>
  </ul>
}
