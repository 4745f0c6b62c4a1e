// The life events, as flags that are planted in the staircase and can be dragged along it.
import icons { Drawing, Icon }
import page
import ../designer
import ../editing/editor
import ../rules/history { History }
import ../rules/story { Grip, Story }
import ../words/events
import ../words/say
import ./drag { Drag }
import ./frame { Frame }

// Each flag flies at a height of its own, so that none can hide another.
const row_rem = 1.95

pub fn headroom_rem(story: Story) -> F64 { F64(story.events().size) * row_rem + 0.5 }

pub fn icon_for(grip: Grip) -> Drawing {
  match grip.kind() {
    :leave => icons.pause
    :sale => icons.handshake
    :departure => icons.door_open
  }
}

pub view Flags(frame: Frame, history: History) {
  grips = history.story.events()

  for row, grip in grips key row {
    day = history.story.day_of(grip) else continue
    name = events.title(history.story, grip)
    <Handle
      frame={frame}
      grip={grip}
      day={day}
      label={name}
      style.top="{F64(row - grips.size) * row_rem - 0.2}rem"
      style.bottom="{100.0 - frame.y(history.balance_on(day).vested)}%"
    >
      // Sliding along its pole keeps a flag inside the chart at both ends.
      <span class="flag" style.translate="{-frame.x(day)}%">
        <Icon name={icon_for(grip)}/>
        <b>{name}</b>
        {say.date_on(frame.start, day)}
      </span>
      <span class="pin"></span>
    </Handle>
  }
  for i, leave in history.story.leaves key i {
    <Handle
      frame={frame}
      grip={:leave_end(i)}
      day={leave.back()}
      label="End of {events.title(history.story, :leave(i))}"
      style.top="{0.4 + F64(i) * 1.6}rem"
    >
      <span class="stretcher" data-tip="{say.days(leave.days)}. Drag to change.">
        <Icon name={icons.move_horizontal}/>
      </span>
    </Handle>
  }
}

view Handle(frame: Frame, grip: Grip, day: Int, label: Str, children: view(), ...div) {
  fn grab(press: PointerEvent) {
    if press.button != 0 { return }
    plot = page.rect(".plot") else return
    editor.grab(Drag {
      grip,
      pointer: press.id,
      frame,
      plot_width: plot.width,
      from_x: press.client_x,
      from_day: day,
    })
  }

  fn follow_key(key: KeyEvent) {
    moved = frame.day_after_key(day, key.key, key.shift) else return
    key.prevent_default()
    editor.begin(label)
    editor.try_story(designer.story.moved(grip, moved))
  }

  <div
    class="handle"
    class.held={editor.drag?.grip == grip}
    data-event={grip.kind()}
    style.left="{frame.x(day)}%"
    role="slider"
    tabindex="0"
    aria-label={label}
    aria-valuemin={0}
    aria-valuemax={frame.days}
    aria-valuenow={day}
    aria-valuetext={say.date_on(frame.start, day)}
    on.pointerdown={grab(event)}
    on.pointermove={editor.drag_to(event.id, event.client_x)}
    on.pointerup={editor.drop(event.id)}
    on.lostpointercapture={editor.drop(event.id)}
    on.pointercancel={if editor.drag?.pointer == event.id { editor.cancel_drag() }}
    on.keydown={follow_key(event)}
    on.keyup={editor.settle(label)}
    on.blur={editor.settle(label)}
    ...
  >
    children()
  </div>
}
