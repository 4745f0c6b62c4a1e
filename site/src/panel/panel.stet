// The controls for a grant's terms, on three tabs so that each fits beside the staircase.
import widgets/tabs
import ../chart/staircase { Steps }
import ../designer
import ./event_terms { DuringLeave, OnSale }
import ./leaving_terms { OnLeaving }
import ./schedule_terms { Grant, Pace }

table Tab  | title: Str {
  schedule | "Schedule"
  events   | "Leave and sale"
  leaving  | "Leaving"
}

pub view Panel() {
  var open = Tab.schedule

  current = designer.terms

  <aside class="sheet panel" aria-label="Terms">
    <Thumbnail/>
    <tabs.Tabs
      id="terms"
      aria-label="Terms"
      items={Tab.all}
      selected={@open}
      on.select={@open = value}
    >
      view label(tab) { {tab.title} }
    </tabs.Tabs>
    <tabs.Panel id="terms">
      match @open {
        :schedule => {
          <Grant current={current}/>
          <Pace current={current}/>
        }
        :events => {
          <DuringLeave current={current}/>
          <OnSale current={current}/>
        }
        :leaving => <OnLeaving current={current}/>
      }
    </tabs.Panel>
  </aside>
}

// On a narrow screen the chart is out of sight from here, so a small copy stays above the terms.
view Thumbnail() {
  outcome = designer.history.outcome()

  <div class="thumbnail" aria-hidden="true">
    <div><Steps frame={designer.frame} history={designer.history}/></div>
    <small>
      <b>"{outcome.vested.with_commas()} vested"</b>
      "{outcome.forfeited.with_commas()} forfeited"
    </small>
  </div>
}
