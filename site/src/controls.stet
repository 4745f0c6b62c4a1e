// The form controls, which tell their parents of each new value. A slider or a date passes through
// many values, so it begins and settles a gesture, and its parent answers with `try_terms` or
// `try_story`. The others pick once, and their parents answer with `set_terms` or `set_story`.
import time { Date }
import ./editing/editor
import ./words/say

type Finger = lifted | down | canceled

pub view Slider(label: Str, amount: Int, shown: Str, low: Int = 0, high: Int, on.pick: Int) {
  <label class="slider">
    <span>{label}<b aria-hidden="true">{shown}</b></span>
    <Track
      label={label}
      amount={amount}
      shown={shown}
      low={low}
      high={high}
      on.pick={on.pick(value)}
    />
  </label>
}

// The part of a slider that moves. A browser moves it as soon as a finger lands, and may go on
// reporting changes after it has taken that touch for a scroll.
pub view Track(
  label: Str,
  amount: Int,
  shown: Str,
  low: Int = 0,
  high: Int,
  is_disabled: Bool = false,
  on.pick: Int,
) {
  var finger = Finger.lifted

  fn move(to: Int) {
    match @finger {
      :lifted => editor.begin(label)
      :down => editor.begin_touch(label)
      :canceled => return
    }

    on.pick(to)
  }

  fn cancel() {
    if @finger != :down { return }
    @finger = :canceled
    editor.cancel_touch()
  }

  fn lift() {
    @finger = :lifted
    editor.settle(label)
  }

  <input
    type="range"
    aria-label={label}
    aria-valuetext={shown}
    min={low}
    max={high}
    disabled={is_disabled}
    value={amount}
    on.input={move(value)}
    on.change={editor.settle(label)}
    on.touchstart={@finger = :down}
    on.pointercancel={cancel()}
    on.touchend={lift()}
    on.touchcancel={
      cancel()
      lift()
    }
  />
}

pub view Choice<T: Equal + Owned + Copy>(
  label: Str,
  options: [T],
  chosen: T?,
  name: view(T),
  on.pick: T,
) {
  <div class="choice">
    <span aria-hidden="true">{label}</span>
    <div class="segmented" role="group" aria-label={label}>
      for i, option in options key i {
        <button aria-pressed={chosen == option} on.click={on.pick(option)}>name(option)</button>
      }
    </div>
  </div>
}

// `name` is for screen readers, where several fields have the same label.
pub view NumberField(
  label: Str,
  name: Str? = none,
  amount: Int,
  low: Int,
  high: Int,
  on.pick: Int,
) {
  var is_refused = false

  task forget_refusal {
    restart on amount

    @is_refused = false
  }

  fn enter(text: Str) {
    @is_refused = false
    if say.read_number(text) is some(number) and low <= number <= high {
      on.pick(number)
    } else {
      @is_refused = true
    }
  }

  <label class="field">
    <span>{label}</span>
    <input
      inputmode="numeric"
      aria-label={name else label}
      value={amount.with_commas()}
      on.change={enter(value)}
    />
    <Refusal is_shown={edit @is_refused}>
      "Enter a whole number from {low.with_commas()} to {high.with_commas()}."
    </Refusal>
  </label>
}

// A date passes through others as it's typed, such as one in the year 20. So typing is a gesture,
// which is put back whenever the field is out of range. A date that's clicked in the calendar
// settles at once.
pub view DateField(
  label: Str,
  name: Str? = none,
  date: Date,
  first: Date,
  last: Date,
  on.pick: Date,
) {
  var typed: Date? = date
  var is_typing = false
  var is_refused = false
  live allowed = if @typed is some(entered) and first <= entered <= last { @typed } else { none }

  task follow_date {
    restart on date

    // Putting the date back mustn't overwrite what's half typed.
    if not @is_typing or @allowed is not none { @typed = date }
    @is_refused = false
  }

  fn enter() {
    @is_refused = false
    entered = @allowed else return editor.revert(name else label)
    editor.begin(name else label)
    on.pick(entered)
    if not @is_typing { editor.settle(name else label) }
  }

  fn finish() {
    editor.settle(name else label)
    (@typed, @is_typing, @is_refused) = (date, false, @allowed is none)
  }

  <label class="field">
    <span>{label}</span>
    <input
      type="date"
      aria-label={name else label}
      min="{first}"
      max="{last}"
      value={edit @typed}
      on.input={enter()}
      on.blur={finish()}
      on.keydown={if event.key == "Enter" { finish() } else { @is_typing = true }}
    />
    <Refusal is_shown={edit @is_refused}>
      "Enter a date from {say.date(first)} to {say.date(last)}."
    </Refusal>
  </label>
}

// This often appears in the middle of a click elsewhere, so it floats over what's below its field
// and moves nothing. Since it hides what's there, it goes by itself.
view Refusal(edit is_shown: Bool, children: view()) {
  task fade {
    run while @is_shown

    await sleep(8s)
    @is_shown = false
  }

  if @is_shown { <small class="danger" role="alert">children()</small> }
}
