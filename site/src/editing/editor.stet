// Every change to the design is made here. A gesture, such as a drag, changes the design many times
// as it goes, and then settles it once, which makes it one step to undo.
import ../chart/drag { Drag }
import ../rules/design { Design }
import ../rules/story { Story }
import ../rules/terms { Terms, Years }
import ./saving
import ./steps { Steps }
import ./touches

// A control is known by its label, and a touch by its slider's. A drag has none, so no blur or key
// can end it by mistake.
type GestureKind = control(Text) | touch(Text) | drag(Drag)

data Gesture { kind: GestureKind, before: Design, is_of_length: Bool = false }

var steps = Steps()
var gesture: Gesture? = none

// The design as it was before the present gesture began.
pub live settled = @gesture?.before else saving.design
pub live drag: Drag? = if @gesture?.kind is some(:drag(held)) { held } else { none }
pub live can_undo = @steps.can_undo() or saving.design != @settled
pub live can_redo = @steps.can_redo() and saving.design == @settled

pub fn set_terms(next: Terms) { set_design(Design { ..saving.design, terms: next }) }

pub fn set_story(next: Story) { set_design(Design { ..saving.design, story: next }) }

// Makes a change that's a whole step by itself. It settles any gesture first, even a drag, since
// the flag that another finger holds may be about to go.
pub fn set_design(next: Design) {
  keep_gesture()
  if next == saving.design { return }
  @steps.record(saving.design)
  saving.save(next)
}

// A control calls this before each change. It settles any other control's gesture, since a browser
// doesn't always say that one has ended: a finger takes no focus.
pub fn begin(control: Str) {
  if is_in_use(control) { return }
  touches.forget()
  switch_to(:control(control))
}

// These three change the design as part of the gesture that has begun.
pub fn try_terms(next: Terms) { saving.save(Design { ..saving.design, terms: next }) }

pub fn try_story(next: Story) { saving.save(Design { ..saving.design, story: next }) }

// Another length can cut the waiting period or spread the weights. So each is worked out from the
// terms before the first move, and going back restores them.
pub fn try_length(years: Years) {
  if edit @gesture is some(sliding) { sliding.is_of_length = true }
  try_terms((@steps.before_length else @settled.terms).with_years(years))
}

pub fn settle(control: Str) {
  if is_in_use(control) { keep_gesture() } else { touches.note_lifting(@settled, @steps) }
}

pub fn revert(control: Str) {
  if is_in_use(control) { put_back(@settled) }
}

// A slider calls this in place of `begin` while a finger is on it.
pub fn begin_touch(control: Str) {
  if @gesture?.kind is some(:touch(label)) and label == control { return }
  switch_to(:touch(control))
  touches.note_landing(@settled, @steps)
}

// The browser has taken the touch for a scroll, or something has interrupted it.
pub fn cancel_touch() {
  untouched = copy (touches.untouched else return)
  @steps = untouched.steps
  put_back(untouched.design)
}

// A second finger takes over from the first, whose event stays where it has got to.
pub fn grab(next: Drag) { switch_to(:drag(next)) }

pub fn drag_to(pointer: Int, x: F64) {
  if @drag is some(held) and held.pointer == pointer {
    try_story(saving.design.story.moved(held.grip, held.day_at(x)))
  }
}

pub fn drop(pointer: Int) {
  if @drag?.pointer == pointer { keep_gesture() }
}

pub fn cancel_drag() {
  if @drag is not none { put_back(@settled) }
}

// In the middle of a drag, this only cancels it.
pub fn undo_step() {
  if @drag is not none { return cancel_drag() }
  keep_gesture()
  if @steps.undo(saving.design) is some(restored) { saving.save(restored) }
}

pub fn redo_step() {
  cancel_drag()
  keep_gesture()
  if @steps.redo(saving.design) is some(restored) { saving.save(restored) }
}

// Another tab has saved its own changes, which an undo here would erase.
pub fn start_afresh() {
  end_gesture()
  @steps = Steps()
}

fn is_in_use(control: Str) -> Bool {
  @gesture?.kind is some(:control(label) | :touch(label)) and label == control
}

fn switch_to(take kind: GestureKind) {
  record_gesture()
  @gesture = Gesture { kind, before: saving.design }
}

fn keep_gesture() {
  record_gesture()
  end_gesture()
}

fn put_back(take before: Design) {
  end_gesture()
  if @steps.is_empty() { saving.retract_to(before) } else { saving.save(before) }
}

fn record_gesture() {
  if @gesture is some(ending) and ending.before != saving.design {
    @steps.record(ending.before, is_of_length: ending.is_of_length)
  }
}

fn end_gesture() {
  @gesture = none
  touches.forget()
}
