// The controls for the size of a grant and the shape of its schedule.
import ../controls { Choice, DateField, NumberField, Slider }
import ../editing/editor
import ../rules/rounding { Rounding }
import ../rules/terms { Frequency, Terms }
import ../words/say
import ./weights { Weights }

pub view Grant(current: Terms) {
  <section>
    <h2>"The grant"</h2>
    <div class="pair">
      <NumberField
        label="Shares"
        amount={current.shares}
        low={1}
        high={terms.max_shares}
        on.pick={editor.set_terms(Terms { ..current, shares: value })}
      />
      <DateField
        label="Start date"
        date={current.start}
        first={terms.first_start}
        last={terms.last_start}
        on.pick={editor.try_terms(Terms { ..current, start: value })}
      />
    </div>
    <p class="hint">"Changing the start date moves the events too."</p>
    <Slider
      label="Length"
      amount={current.years}
      shown={say.months(current.years * 12)}
      low={1}
      high={terms.max_years}
      on.pick={editor.try_length(value)}
    />
    <Slider
      label="Waiting period (cliff)"
      amount={current.cliff_months}
      shown={if current.cliff_months == 0 { "None" } else { say.months(current.cliff_months) }}
      high={current.years * 12}
      on.pick={editor.try_terms(Terms { ..current, cliff_months: value })}
    />
  </section>
}

table frequency_label(frequency: Frequency) -> Str {
  :monthly     => "Month"
  :quarterly   => "Quarter"
  :half_yearly => "Half year"
  :yearly      => "Year"
}

table rounding_label(rounding: Rounding) -> Str {
  :down        => "Round the running total down"
  :nearest     => "Round it to the nearest share"
  :up          => "Round the running total up"
  :spare_first => "Put spare shares in the first installment"
  :spare_last  => "Put spare shares in the last installment"
}

pub view Pace(current: Terms) {
  <section>
    <h2>"Installments"</h2>
    <Choice
      label="One every"
      options={Frequency.all}
      chosen={current.frequency}
      on.pick={editor.set_terms(Terms { ..current, frequency: value })}
    >
      view name(frequency) { {frequency_label(frequency)} }
    </Choice>
    <Weights current={current}/>
    <label>
      "Rounding"
      <select
        value={current.rounding}
        on.change={editor.set_terms(Terms { ..current, rounding: value })}
      >
        for rounding in Rounding.all {
          <option value={rounding.name}>{rounding_label(rounding)}</option>
        }
      </select>
    </label>
  </section>
}
