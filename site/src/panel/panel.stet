// The controls for a grant's terms, on two tabs so that each fits beside the staircase.
import widgets/tabs
import ../designer
import ./event_terms { DuringLeave, OnSale }
import ./schedule_terms { Grant, Pace }

table Tab  | title: Str {
  schedule | "Schedule"
  events   | "Leave and sale"
}

pub view Panel() {
  var open = Tab.schedule

  current = designer.terms

  <aside class="sheet panel" aria-label="Terms">
    <tabs.Tabs
      id="terms"
      aria-label="Terms"
      items={Tab.all}
      selected={@open}
      on.select={@open = value}
    >
      view label(tab) { {tab.title} }
    </tabs.Tabs>
    <tabs.Panel id="terms">
      match @open {
        :schedule => {
          <Grant current={current}/>
          <Pace current={current}/>
        }
        :events => {
          <DuringLeave current={current}/>
          <OnSale current={current}/>
        }
      }
    </tabs.Panel>
  </aside>
}
