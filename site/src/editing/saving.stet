// Keeps the design in the browser, and says so if the saved one can't be read.
import storage
import time
import widgets/toasts
import ./editor
import ../rules/design { Design, sample }

const storage_key = "design"

var first_visit = sample(time.date(Clock.now()).year)

// Saved text that couldn't be read, once the page has saved a design over it.
var unread: Text? = none
var is_report_dismissed = false

live saved = storage.slot(storage_key, @first_visit, on.outside_change: follow_other_tab())

// The page has no design but the saved one, so it can't show a change that a reload would lose.
pub live design = @saved.value
pub live has_own_work = @design != @first_visit

pub fn save(next: Design) {
  if next == @design { return }
  if @saved.is_unreadable { @unread = Storage.get(:local, storage_key) }
  @saved.set(next)
}

// Goes back to the design that the page opened with, as if it had never been changed. If that was
// the sample standing in for unreadable text, it mustn't stay saved as the person's own.
pub fn retract_to(opening: Design) {
  save(opening)
  if @unread is some(text) { _ = Storage.set(:local, storage_key, text) }
}

fn follow_other_tab() {
  @unread = none
  editor.start_afresh()
}

task report_unreadable {
  run while @saved.is_unreadable and @design == @first_visit and not @is_report_dismissed

  // Unlike a plain toast, one with a button goes when this task stops.
  _ = await toasts.show_with_button(
    "Your saved design couldn't be read, so this is the sample.",
    "OK",
    kind: :warning,
    duration: 0s,
  )
  @is_report_dismissed = true
}
