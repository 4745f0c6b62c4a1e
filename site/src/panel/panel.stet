// The controls for a grant's terms.
import ../controls { Choice, DateField, NumberField, Slider }
import ../designer
import ../rules/rounding { Rounding }
import ../rules/terms { Frequency, LeavePolicy, Terms }
import ../words/say
import ./weights { Weights }

pub view Panel() {
  current = designer.terms

  <aside class="sheet panel" aria-label="Terms">
    <Grant current={current}/>
    <Pace current={current}/>
    <DuringLeave current={current}/>
    <OnSale current={current}/>
  </aside>
}

view Grant(current: Terms) {
  <section>
    <h2>"The grant"</h2>
    <div class="pair">
      <NumberField
        label="Shares"
        amount={current.shares}
        low={1}
        high={terms.max_shares}
        on.pick={designer.try_terms(Terms { ..current, shares: value })}
      />
      <DateField
        label="Start date"
        date={current.start}
        first={terms.first_start}
        last={terms.last_start}
        on.pick={designer.try_terms(Terms { ..current, start: value })}
      />
    </div>
    // This starts from the settled terms, so that sliding past a short length and back again
    // doesn't cut the waiting period.
    <Slider
      label="Length"
      amount={current.years}
      shown={say.months(current.years * 12)}
      low={1}
      high={terms.max_years}
      on.pick={designer.try_terms(designer.settled.terms.with_years(value))}
    />
    <Slider
      label="Waiting period (cliff)"
      amount={current.cliff_months}
      shown={if current.cliff_months == 0 { "None" } else { say.months(current.cliff_months) }}
      high={current.years * 12}
      on.pick={designer.try_terms(Terms { ..current, cliff_months: value })}
    />
  </section>
}

table frequency_label(frequency: Frequency) -> Str {
  :monthly     => "Month"
  :quarterly   => "Quarter"
  :half_yearly => "Half year"
  :yearly      => "Year"
}

table rounding_label(rounding: Rounding) -> Str {
  :down        => "Round the running total down"
  :nearest     => "Round it to the nearest share"
  :up          => "Round the running total up"
  :spare_first => "Put spare shares in the first installment"
  :spare_last  => "Put spare shares in the last installment"
}

view Pace(current: Terms) {
  <section>
    <h2>"Installments"</h2>
    <Choice
      label="One every"
      options={Frequency.all}
      chosen={current.frequency}
      on.pick={designer.try_terms(Terms { ..current, frequency: value })}
    >
      view name(frequency) { {frequency_label(frequency)} }
    </Choice>
    <Weights current={current}/>
    <label>
      "Rounding"
      <select
        value={current.rounding}
        on.change={
          designer.try_terms(Terms { ..current, rounding: value })
          designer.settle()
        }
      >
        for rounding in Rounding.all {
          <option value={rounding.name}>{rounding_label(rounding)}</option>
        }
      </select>
    </label>
  </section>
}

table leave_label(policy: LeavePolicy) -> Str {
  :continues => "Carries on"
  :pauses    => "Pauses"
  :holds     => "Catches up later"
}

view DuringLeave(current: Terms) {
  <section>
    <h2>"During leave"</h2>
    <Choice
      label="Vesting"
      options={LeavePolicy.all}
      chosen={current.leave}
      on.pick={designer.try_terms(Terms { ..current, leave: value })}
    >
      view name(policy) { {leave_label(policy)} }
    </Choice>
    if current.leave == :pauses {
      <Slider
        label="Days before it pauses"
        amount={current.grace_days}
        shown={if current.grace_days == 0 { "None" } else { say.days(current.grace_days) }}
        high={terms.max_grace_days}
        on.pick={designer.try_terms(Terms { ..current, grace_days: value })}
      />
    }
  </section>
}

fn release_label(percent: Int) -> Text {
  if percent == 0 { "None" } else { "{percent}% of unvested" }
}

view OnSale(current: Terms) {
  <section>
    <h2>"If the company is sold"</h2>
    <Slider
      label="Release at the sale"
      amount={current.sale_percent}
      shown={release_label(current.sale_percent)}
      high={100}
      on.pick={designer.try_terms(Terms { ..current, sale_percent: value })}
    />
    <Slider
      label="Release if then let go"
      amount={current.let_go_percent}
      shown={release_label(current.let_go_percent)}
      high={100}
      on.pick={designer.try_terms(Terms { ..current, let_go_percent: value })}
    />
    if current.let_go_percent > 0 {
      <Slider
        label="Protected for"
        amount={current.window_months}
        shown={say.months(current.window_months)}
        low={1}
        high={terms.max_window_months}
        on.pick={designer.try_terms(Terms { ..current, window_months: value })}
      />
    }
  </section>
}
