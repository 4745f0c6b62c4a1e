// The finished changes, which can be undone and redone.
import extra/undo
import ../rules/design { Design }
import ../rules/terms { Terms }

pub type Steps {
  history: undo.History<Design>,
  // The terms before Length was first moved, for as long as it has made every step since.
  pub readonly before_length: Terms? = none,
}

pub fn Steps.new() -> Steps { Steps { history: undo.History<Design>.new() } }

pub fn Steps.can_undo(self) -> Bool { @history.can_undo() }

pub fn Steps.can_redo(self) -> Bool { @history.can_redo() }

pub fn Steps.is_empty(self) -> Bool { not @can_undo() and not @can_redo() }

pub fn Steps.record(edit self, before: Design, is_of_length: Bool = false) {
  @history.record(before)
  @before_length = if is_of_length { @before_length else before.terms } else { none }
}

// Returns the design to go back to, if there is one.
pub fn Steps.undo(edit self, take design: Design) -> Design? {
  if not @history.undo(edit design) { return none }
  @before_length = none
  design
}

pub fn Steps.redo(edit self, take design: Design) -> Design? {
  if not @history.redo(edit design) { return none }
  @before_length = none
  design
}
