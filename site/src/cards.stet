// A card for each life event, which has its exact details and says what it did.
import icons { Icon }
import ./chart/flags { icon_for }
import ./controls { DateField, NumberField }
import ./designer
import ./editing/editor
import ./rules/calendar
import ./rules/story { Departure, Grip, Kind, Reason, Story }
import ./words/effects
import ./words/events

table add_label(kind: Kind) -> Str {
  :leave     => "Add leave"
  :sale      => "Add sale"
  :departure => "Add departure"
}

pub view AddButtons() {
  for kind in Kind.all {
    <button
      class="small"
      data-event={kind}
      disabled={not designer.story.has_room_for(kind)}
      on.click={editor.set_story(
        designer.story.with_new(kind, designer.history.plan.last_installment_day())
      )}
    >
      <Icon name={icons.plus}/>
      {add_label(kind)}
    </button>
  }
}

pub view Cards() {
  grips = designer.story.events()

  <div class="cards" tabindex="-1">
    for row, grip in grips key row { <Card grip={grip} current={designer.story}/> }
    if grips.is_empty() {
      <p class="muted">
        "Nothing happens in this story. Add an event, and drag it along the staircase."
      </p>
    }
  </div>
}

view Card(grip: Grip, current: Story) {
  day = current.day_of(grip) else return
  title = events.title(current, grip)
  start = designer.terms.start

  <article data-event={grip.kind()} aria-label="{title} details">
    <header>
      <h3><Icon name={icon_for(grip)}/>{title}</h3>
      // The next card slides under the pointer, so a double click mustn't count twice.
      <button
        class="ghost icon small"
        aria-label="Remove {title}"
        data-tip="Remove"
        on.click={if event.click_count < 2 { editor.set_story(current.without(grip)) }}
      >
        <Icon name={icons.x}/>
      </button>
    </header>
    <p>{effects.describe(designer.history, grip)}</p>
    <div class="details">
      <DateField
        label={date_label(grip.kind())}
        name="{title} date"
        date={calendar.date_on(start, day)}
        first={start}
        last={calendar.date_on(start, story.max_day)}
        on.pick={editor.try_story(current.moved(grip, calendar.day_on(start, value)))}
      />
      if grip is :leave(i) and current.leaves.get(i) is some(leave) {
        <NumberField
          label="Days"
          name="{title} days"
          amount={leave.days}
          low={1}
          high={story.max_leave_days}
          on.pick={editor.set_story(current.moved(:leave_end(i), day + value))}
        />
      }
      if grip is :departure { <ReasonChoice current={current}/> }
    </div>
    if grip is :departure and current.departure is some(departure) {
      <Outcomes departure={departure}/>
    }
  </article>
}

table date_label(kind: Kind) -> Str {
  :leave     => "First day"
  :sale      => "Date"
  :departure => "Last day of work"
}

view ReasonChoice(current: Story) {
  departure = current.departure else return

  <label class="reason">
    "Why"
    <select
      value={departure.reason}
      on.change={editor.set_story(Story {
        ..current,
        departure: Departure { ..departure, reason: value },
      })}
    >
      for reason in Reason.all {
        <option value={reason.name}>{events.wording(reason).name}</option>
      }
    </select>
  </label>
}

view Outcomes(departure: Departure) {
  <div class="outcomes">
    <h4>"Shares in the end, for this last day"</h4>
    <dl>
      for reason in Reason.all {
        <div class.chosen={reason == departure.reason}>
          <dt>{events.wording(reason).name}</dt>
          <dd>{designer.history.outcome_for(departure.day, reason).with_commas()}</dd>
        </div>
      }
    </dl>
  </div>
}
