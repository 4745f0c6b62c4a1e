// Says what each life event did to the grant, or that it came too late to do anything.
import ../rules/history { History }
import ../rules/story { Grip }
import ./departure_effect { of_departure }
import ./leave_effect { of_leave }
import ./sale_effect { of_sale }

const after_leaving = "This comes after the last day of work, so it changes nothing."

pub fn describe(history: History, grip: Grip) -> Text {
  story = history.story
  sentences = match grip {
    :leave(i) | :leave_end(i) => {
      leave = story.leaves.get(i) else return ""
      if leave.from > history.outcome_day() { return too_late(history) }
      if story.has_left(leave.from) { return after_leaving }
      of_leave(history, leave)
    }
    :sale => {
      day = story.sale else return ""
      if day > history.outcome_day() { return too_late(history) }
      of_sale(history, day)
    }
    :departure => {
      departure = story.departure else return ""
      if departure.day > history.outcome_day() { return too_late(history) }
      of_departure(history, departure)
    }
  }

  sentences.join(" ")
}

fn too_late(history: History) -> Text {
  if history.outcome().forfeited == 0 {
    "Everything has vested by then, so this changes nothing."
  } else {
    after_leaving
  }
}
