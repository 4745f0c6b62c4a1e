// The design that's on the page, and what follows from it. A gesture, such as a drag, changes the
// design many times as it goes, and then settles it once, which makes it one step to undo.
import storage
import time
import extra/undo
import ./chart/drag { Drag }
import ./chart/frame { Frame }
import ./rules/design { Design, sample }
import ./rules/history { History }
import ./rules/story { Story }
import ./rules/terms { Terms }

var first_visit = sample(time.date(Clock.now()).year)
var steps = undo.History<Design>.new()
var before_gesture: Design? = none
pub var drag: Drag? = none

live saved = storage.slot("design", @first_visit, on.outside_change: start_afresh())

// The page has no design but the saved one, so it can't show a change that a reload would lose.
pub live design = @saved.value

// The design as it was before the present gesture began.
pub live settled = @before_gesture else @design
pub live has_own_work = @design != @first_visit
pub live can_undo = @steps.can_undo()
pub live can_redo = @steps.can_redo()

pub live terms = @design.terms
pub live story = @design.story
pub live history = History(@terms, @story)

// The same grant for someone to whom nothing happens.
pub live uneventful = History(@terms, Story {})
pub live frame = @drag?.frame else Frame.around(@history)

pub fn try_design(next: Design) {
  @before_gesture = @settled
  if next != @design { @saved.set(next) }
}

pub fn try_terms(next: Terms) { try_design(Design { ..@design, terms: next }) }

pub fn try_story(next: Story) { try_design(Design { ..@design, story: next }) }

// A drag ends only by `drop` or `cancel_drag`, and not by a field that loses the focus to it.
pub fn settle() {
  if @drag is not none { return }
  if @settled != @design { @steps.record(@settled) }
  @before_gesture = none
}

pub fn replace_design(next: Design) {
  end_gesture()
  try_design(next)
  settle()
}

// Abandons the present gesture.
pub fn revert() {
  if @drag is none { end_gesture() }
}

// A second finger takes over from the first, whose event stays where it has got to.
pub fn grab(next: Drag) {
  @drag = none
  settle()
  @drag = next
}

pub fn drag_to(pointer: Int, x: F64) {
  if @drag is some(held) and held.pointer == pointer {
    try_story(@story.moved(held.grip, held.day_at(x)))
  }
}

pub fn drop(pointer: Int) {
  if @drag?.pointer != pointer { return }
  @drag = none
  settle()
}

pub fn cancel_drag() {
  if @drag is not none { end_gesture() }
}

// In the middle of a gesture, it's the gesture that's undone.
pub fn undo_step() {
  is_in_gesture = @settled != @design or @drag is not none
  end_gesture()
  if is_in_gesture { return }
  var restored = copy @design
  if @steps.undo(edit restored) { @saved.set(restored) }
}

pub fn redo_step() {
  end_gesture()
  var restored = copy @design
  if @steps.redo(edit restored) { @saved.set(restored) }
}

// Another tab has saved its own changes, which an undo here would erase.
fn start_afresh() {
  (@before_gesture, @drag) = (none, none)
  @steps.clear()
}

fn end_gesture() {
  try_design(@settled)
  (@before_gesture, @drag) = (none, none)
}
