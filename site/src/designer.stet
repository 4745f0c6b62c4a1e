// The design that's on the page, and what follows from it. A gesture, such as a drag, changes the
// design many times as it goes, and then settles it once, which makes it one step to undo.
import ./chart/drag { Drag }
import ./chart/frame { Frame }
import ./editing/saving
import ./editing/steps { Steps }
import ./rules/design { Design }
import ./rules/history { History }
import ./rules/story { Story }
import ./rules/terms { Terms, Years }

// A control is known by its label. A drag has none, so no blur or key can end it by mistake.
data Gesture {
  before: Design,
  is_of_length: Bool = false,
  control: Text? = none,
  drag: Drag? = none,
  // How things stood before the fingers that are now on sliders. A second finger settles the
  // first's gesture, but an interruption cancels both, so it has to take back that step too.
  untouched: Snapshot? = none,
}

data Snapshot { design: Design, steps: Steps }

var steps = Steps()
var gesture: Gesture? = none

pub live design = saving.design

// The design as it was before the present gesture began.
pub live settled = @gesture?.before else @design
pub live drag = @gesture?.drag
pub live can_undo = @steps.can_undo() or @design != @settled
pub live can_redo = @steps.can_redo() and @design == @settled

pub live terms = @design.terms
pub live story = @design.story
pub live history = History(@terms, @story)

// The same grant for someone to whom nothing happens.
pub live uneventful = History(@terms, Story {})
pub live frame = @drag?.frame else Frame.around(@history)

// A control calls this before each change. It settles any other control's gesture, since a browser
// doesn't always say that one has ended: a finger takes no focus.
pub fn begin(control: Str) {
  if @gesture?.control == control { return }
  keep_gesture()
  @gesture = Gesture { before: @design, control }
}

// A slider calls this in place of `begin` while a finger is on it.
pub fn begin_touch(control: Str) {
  if @gesture?.control == control and @gesture?.untouched is not none { return }
  earlier = copy @gesture?.untouched
  keep_gesture()
  @gesture = Gesture { before: @design, control, untouched: earlier else snapshot() }
}

// The browser has taken the touch for a scroll, or something has interrupted it.
pub fn cancel_touch() {
  untouched = copy (@gesture?.untouched else return)
  @steps = untouched.steps
  @gesture = Gesture { before: untouched.design }
  abandon_gesture()
}

pub fn try_terms(next: Terms) { saving.save(Design { ..@design, terms: next }) }

pub fn try_story(next: Story) { saving.save(Design { ..@design, story: next }) }

// Another length can cut the waiting period or spread the weights. So each is worked out from the
// terms before the first move, and going back restores them.
pub fn try_length(years: Years) {
  if edit @gesture is some(sliding) { sliding.is_of_length = true }
  try_terms((@steps.before_length else @settled.terms).with_years(years))
}

pub fn settle(control: Str) {
  if @gesture?.control == control { return keep_gesture() }

  // An earlier finger has finished, so its change is no longer one to put back.
  if @gesture is some(later) and later.untouched is not none {
    @gesture = Gesture { ..later, untouched: snapshot() }
  }
}

pub fn revert(control: Str) {
  if @gesture?.control == control { abandon_gesture() }
}

pub fn set_terms(next: Terms) { set_design(Design { ..@design, terms: next }) }

pub fn set_story(next: Story) { set_design(Design { ..@design, story: next }) }

// Makes a change that's a whole step by itself. It settles any gesture first, even a drag, since
// the flag that another finger holds may be about to go.
pub fn set_design(next: Design) {
  keep_gesture()
  if next == @design { return }
  @steps.record(@design)
  saving.save(next)
}

// A second finger takes over from the first, whose event stays where it has got to.
pub fn grab(next: Drag) {
  untouched = copy @gesture?.untouched
  keep_gesture()
  @gesture = Gesture { before: @design, drag: next, untouched }
}

pub fn drag_to(pointer: Int, x: F64) {
  if @drag is some(held) and held.pointer == pointer {
    try_story(@story.moved(held.grip, held.day_at(x)))
  }
}

pub fn drop(pointer: Int) {
  if @drag?.pointer == pointer { keep_gesture() }
}

pub fn cancel_drag() {
  if @drag is not none { abandon_gesture() }
}

// In the middle of a drag, this only cancels it.
pub fn undo_step() {
  if @drag is not none { return abandon_gesture() }
  keep_gesture()
  if @steps.undo(@design) is some(restored) { saving.save(restored) }
}

pub fn redo_step() {
  cancel_drag()
  keep_gesture()
  if @steps.redo(@design) is some(restored) { saving.save(restored) }
}

// Another tab has saved its own changes, which an undo here would erase.
pub fn start_afresh() { (@gesture, @steps) = (none, Steps()) }

fn snapshot() -> Snapshot { Snapshot { design: @settled, steps: @steps } }

fn keep_gesture() {
  if @gesture is some(ended) and ended.before != @design {
    @steps.record(ended.before, is_of_length: ended.is_of_length)
  }

  @gesture = none
}

fn abandon_gesture() {
  if @steps.is_empty() { saving.retract_to(@settled) } else { saving.save(@settled) }
  @gesture = none
}
