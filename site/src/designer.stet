// The design that's on the page, and what follows from it.
import locale
import ./chart/frame { Frame }
import ./rules/design { Design, sample }
import ./rules/history { History }
import ./rules/story { Story }

var design = sample(locale.local_date(Clock.now())?.year else 2027)

pub live terms = @design.terms
pub live story = @design.story
pub live history = History(@terms, @story)

// The same grant for someone to whom nothing happens.
pub live uneventful = History(@terms, Story {})
pub live frame = Frame.around(@history)
