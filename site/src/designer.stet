// The design that's on the page, and what follows from it. editing/editor.stet changes it.
import ./chart/frame { Frame }
import ./editing/editor
import ./editing/saving
import ./rules/history { History }
import ./rules/story { Story }

pub live design = saving.design
pub live terms = @design.terms
pub live story = @design.story
pub live history = History(@terms, @story)

// The same grant for someone to whom nothing happens.
pub live uneventful = History(@terms, Story {})
pub live frame = editor.drag?.frame else Frame.around(@history)
