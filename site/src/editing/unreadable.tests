// The sample stands in for a saved design that can't be read, and mustn't be taken for it.
import test_tabs { BrowserTab, css, open_tab, wait }
import ../helpers { open_design, push, readout, sample_outcome, scroll_from, summary }

with test_tabs

const message = "Your saved design couldn't be read, so this is the sample."

test "a saved design that can't be read is reported, until the design is changed" {
  tab = open_design("nonsense", :storage)
  wait(1m)
  expect readout(tab) == sample_outcome and tab.is_visible(message)
  tab.click("Quarter")
  expect not tab.is_visible(message)
  tab.reload()
  expect summary(tab)[2].contains("quarterly") and not tab.is_visible(message)
  expect tab.stored(:local, "design.unread") == "nonsense"
}

test "any text that isn't a design is reported and kept" {
  set_time_limit(2m)
  text = each(
    "",
    "null",
    "\{}",
    `{"terms":{"shares":10,"start":"2027-`,
    `{"terms":{"shares":10,"start":"2027-01-01","years":1,"cliff_months":13}}`,
  )
  tab = open_design(text, :storage)
  for answer in ["OK", "Dismiss"] {
    expect readout(tab) == sample_outcome and tab.is_visible(message)
    tab.click(answer)
    expect not tab.is_visible(message) and tab.stored(:local, "design") == text
    tab.click("Quarter")
    expect tab.stored(:local, "design.unread") == text

    // A page that's open keeps its own design, so there's nothing to report until it's reloaded.
    tab.store(:local, "design", text)
    expect summary(tab)[2].contains("quarterly") and not tab.is_visible(message)
    tab.reload()
  }
}

test "a first visit has no message, and nor has the sample once it's saved" {
  tab = open_tab("/")
  expect not tab.is_visible(message)
  for button in ["Quarter", "Undo"] { tab.click(button) }
  tab.reload()
  expect readout(tab) == sample_outcome and not tab.is_visible(message)
}

type PutBack = scroll | interrupted_slides | canceled_drag | refused_date

fn begin_and_put_back(tab: BrowserTab, gesture: PutBack) {
  match gesture {
    :scroll => scroll_from(tab, "Length", 0.9)
    :interrupted_slides => {
      push(tab, "Length", 0.34, 0.78)
      push(tab, "Year 1", 0.2, 0.7, finger: 2)
      tab.cancel_touch()
    }
    :canceled_drag => {
      tab.finger_down(css(`[data-event="leave"] .pin`), 8.0, 8.0)
      tab.finger_move("Date to read", 40.0, 40.0)
      tab.cancel_touch()
    }
    :refused_date => for date in ["2027-06-15", ""] { tab.type("Start date", date) }
  }
}

test "a gesture that's put back is no change, so the message stays as it was" {
  set_time_limit(2m)
  (tab, gesture) = (open_design("nonsense", :storage), each(PutBack.all))
  begin_and_put_back(tab, gesture)
  expect tab.is_visible(message) and tab.stored(:local, "design") == "nonsense"
  tab.reload()
  tab.click("Dismiss")
  begin_and_put_back(tab, gesture)
  expect not tab.is_visible(message)

  // After a real change, putting back doesn't bring back the old text.
  for button in ["Quarter", "Undo"] { tab.click(button) }
  begin_and_put_back(tab, gesture)
  expect tab.is_enabled("Redo")
  tab.reload()
  expect not tab.is_visible(message)
}

test "the message goes with a change that can't be saved" {
  tab = open_design("nonsense", :storage)
  tab.set_storage_full(true)
  tab.click("Quarter")
  expect summary(tab)[2].contains("quarterly") and not tab.is_visible(message)
  expect tab.stored(:local, "design") == "nonsense"
}
