// The controls for what leave and a sale do to a grant.
import ../controls { Choice, Slider }
import ../designer
import ../editing/editor
import ../rules/terms { LeavePolicy, PauseStart, Terms }
import ../words/say
import ../words/summary

table leave_label(policy: LeavePolicy) -> Str {
  :continues => "Carries on"
  :pauses    => "Pauses"
  :holds     => "Catches up later"
}

table pause_label(start: PauseStart) -> Str {
  :after_days_allowed => "After those days"
  :first_day          => "From its first day"
}

pub view DuringLeave(current: Terms) {
  <section>
    <h2>"During leave"</h2>
    <Choice
      label="Vesting"
      options={LeavePolicy.all}
      chosen={current.leave}
      on.pick={editor.set_terms(Terms { ..current, leave: value })}
    >
      view name(policy) { {leave_label(policy)} }
    </Choice>
    if current.leave == :pauses {
      <Slider
        label="Days allowed"
        amount={current.grace_days}
        shown={if current.grace_days == 0 { "None" } else { say.days(current.grace_days) }}
        high={terms.max_grace_days}
        on.pick={editor.try_terms(Terms { ..current, grace_days: value })}
      />
    }
    if current.has_days_allowed() {
      <Choice
        label="A longer absence pauses"
        options={PauseStart.all}
        chosen={current.pause_start}
        on.pick={editor.set_terms(Terms { ..current, pause_start: value })}
      >
        view name(start) { {pause_label(start)} }
      </Choice>
    }
    <p class="hint">{summary.during_leave(current)}</p>
    if designer.story.leaves.is_empty() {
      <p class="hint">"Add leave to the staircase to try this."</p>
    }
  </section>
}

fn release_label(percent: Int) -> Text {
  if percent == 0 { "None" } else { "{percent}%" }
}

pub view OnSale(current: Terms) {
  <section>
    <h2>"Early release if the company is sold"</h2>
    <Slider
      label="At the sale (single trigger)"
      amount={current.sale_percent}
      shown={release_label(current.sale_percent)}
      high={100}
      on.pick={editor.try_terms(Terms { ..current, sale_percent: value })}
    />
    <Slider
      label="If then let go (double trigger)"
      amount={current.let_go_percent}
      shown={release_label(current.let_go_percent)}
      high={100}
      on.pick={editor.try_terms(Terms { ..current, let_go_percent: value })}
    />
    if current.let_go_percent > 0 {
      <Slider
        label="Protected for"
        amount={current.window_months}
        shown={say.months(current.window_months)}
        low={1}
        high={terms.max_window_months}
        on.pick={editor.try_terms(Terms { ..current, window_months: value })}
      />
    }
    <p class="hint">{summary.in_a_sale(current)}</p>
    if designer.story.sale is none {
      <p class="hint">"Add a sale to the staircase to try this."</p>
    }
  </section>
}
