// The form controls. Each tells its parent of a new value, and settles the design once the person
// has finished with it.
import time { Date }
import ./designer
import ./words/say

pub view Slider(label: Str, amount: Int, shown: Str, low: Int = 0, high: Int, on.pick: Int) {
  <label class="slider">
    <span>{label}<b aria-hidden="true">{shown}</b></span>
    <input
      type="range"
      aria-label={label}
      aria-valuetext={shown}
      min={low}
      max={high}
      value={amount}
      on.input={on.pick(value)}
      on.change={designer.settle()}
    />
  </label>
}

pub view Choice<T: Equal + Owned + Copy>(
  label: Str,
  options: [T],
  chosen: T?,
  name: view(T),
  on.pick: T,
) {
  <div class="choice">
    <span aria-hidden="true">{label}</span>
    <div class="segmented" role="group" aria-label={label}>
      for i, option in options key i {
        <button
          aria-pressed={chosen == option}
          on.click={
            on.pick(option)
            designer.settle()
          }
        >
          name(option)
        </button>
      }
    </div>
  </div>
}

// `name` is for screen readers, where several fields have the same label.
pub view NumberField(
  label: Str,
  name: Str? = none,
  amount: Int,
  low: Int,
  high: Int,
  on.pick: Int,
) {
  var is_refused = false

  task forget_refusal {
    restart on amount

    @is_refused = false
  }

  fn enter(text: Str) {
    @is_refused = false
    if say.read_number(text) is some(number) and low <= number <= high {
      on.pick(number)
      designer.settle()
    } else {
      @is_refused = true
    }
  }

  <label class="field">
    <span>{label}</span>
    <input
      inputmode="numeric"
      aria-label={name else label}
      value={amount.with_commas()}
      on.change={enter(value)}
    />
    if @is_refused {
      <small class="danger" role="alert">
        "Enter a whole number from {low.with_commas()} to {high.with_commas()}."
      </small>
    }
  </label>
}

// A date passes through nonsense while it's typed, such as the year 20. So the field keeps its own
// copy, which only counts once it's in range, and is put back if it's left outside.
pub view DateField(
  label: Str,
  name: Str? = none,
  date: Date,
  first: Date,
  last: Date,
  on.pick: Date,
) {
  var typed: Date? = date
  var is_refused = false

  task follow_date {
    restart on date

    (@typed, @is_refused) = (date, false)
  }

  fn enter() {
    if @typed is some(entered) and first <= entered <= last {
      on.pick(entered)
      designer.settle()
    }
  }

  fn finish() {
    @is_refused = @typed != date
    @typed = date
  }

  <label class="field">
    <span>{label}</span>
    <input
      type="date"
      aria-label={name else label}
      min="{first}"
      max="{last}"
      value={edit @typed}
      on.input={enter()}
      on.blur={finish()}
      on.keydown.enter={finish()}
    />
    if @is_refused {
      <small class="danger" role="alert">
        "Enter a date from {say.date(first)} to {say.date(last)}."
      </small>
    }
  </label>
}
