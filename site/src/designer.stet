// The design that's on the page, and what follows from it. A gesture, such as a drag, changes the
// design many times as it goes, and then settles it once.
import locale
import ./chart/drag { Drag }
import ./chart/frame { Frame }
import ./rules/design { Design, sample }
import ./rules/history { History }
import ./rules/story { Story }
import ./rules/terms { Terms }

// The design as it was before the present gesture began.
pub var settled = sample(locale.local_date(Clock.now())?.year else 2027)
var unsettled: Design? = none
pub var drag: Drag? = none

pub live design = @unsettled else @settled
pub live terms = @design.terms
pub live story = @design.story
pub live history = History(@terms, @story)

// The same grant for someone to whom nothing happens.
pub live uneventful = History(@terms, Story {})
pub live frame = @drag?.frame else Frame.around(@history)

pub fn try_terms(next: Terms) { @unsettled = Design { ..@design, terms: next } }

pub fn try_story(next: Story) { @unsettled = Design { ..@design, story: next } }

// A drag ends only by `drop` or `cancel_drag`, and not by a field that loses the focus to it.
pub fn settle() {
  if @drag is not none { return }
  @settled = @design
  @unsettled = none
}

// Abandons the present gesture.
pub fn revert() {
  if @drag is none { @unsettled = none }
}

// A second finger takes over from the first, whose event stays where it has got to.
pub fn grab(next: Drag) {
  @drag = none
  settle()
  @drag = next
}

pub fn drag_to(pointer: Int, x: F64) {
  if @drag is some(held) and held.pointer == pointer {
    try_story(@story.moved(held.grip, held.day_at(x)))
  }
}

pub fn drop(pointer: Int) {
  if @drag?.pointer != pointer { return }
  @drag = none
  settle()
}

pub fn cancel_drag() {
  if @drag is not none { (@unsettled, @drag) = (none, none) }
}
