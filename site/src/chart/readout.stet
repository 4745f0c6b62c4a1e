// The three totals on any day, and the cursor that picks the day.
import ../rules/history { History }
import ../words/say
import ./frame { Frame }

// With no cursor, it shows how the story ends.
pub view Readout(frame: Frame, history: History, cursor: Size?) {
  day = cursor else history.outcome_day()
  balance = history.balance_on(day)

  <div class="readout">
    <h2>
      <small>
        if cursor is none { "In the end, on " } else { "At the close of " }
      </small>
      {say.date_on(frame.start, day)}
    </h2>
    <dl style.--digits={max(balance.granted.with_commas().size, 6)}>
      <Total class="vested" label="Vested" shares={balance.vested}/>
      <Total class="unvested" label="Unvested" shares={balance.unvested}/>
      <Total class="forfeited" label="Forfeited" shares={balance.forfeited}/>
      <Total class="granted" label="Granted" shares={balance.granted}/>
    </dl>
  </div>
}

view Total(label: Str, shares: Int, ...div) {
  <div ...><dt>{label}</dt><dd>{shares.with_commas()}</dd></div>
}

// Covers the plot, and follows the pointer or the arrow keys.
pub view Cursor(frame: Frame, history: History, edit day: Size?) {
  live shown = min(@day else history.outcome_day(), frame.days)
  live vested = history.balance_on(@shown).vested

  fn follow_key(key: KeyEvent) {
    @day = frame.day_after_key(@shown, key.key, key.shift) else return
    key.prevent_default()
  }

  <div
    class="cursor-area"
    role="slider"
    tabindex="0"
    aria-label="Date to read"
    aria-valuemin={0}
    aria-valuemax={frame.days}
    aria-valuenow={@shown}
    aria-valuetext="{say.date_on(frame.start, @shown)}: {@vested.with_commas()} vested"
    on.pointerdown={@day = frame.day_at(event.x / event.width)}
    on.pointermove={@day = frame.day_at(event.x / event.width)}
    on.pointerleave={@day = none}
    on.blur={@day = none}
    on.keydown={follow_key(event)}
  >
    if @day is not none {
      <div class="cursor" style.left="{frame.x(@shown)}%">
        <i style.top="{frame.y(@vested)}%"></i>
      </div>
    }
  </div>
}
