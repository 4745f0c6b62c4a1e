// What each life event is called.
import ../rules/story { Grip, Story }

pub fn title(story: Story, grip: Grip) -> Text {
  match grip {
    :leave(i) | :leave_end(i) => if story.leaves.size == 1 { "Leave" } else { "Leave {i + 1}" }
    :sale => "Company sold"
    :departure => if story.departure?.reason == :let_go { "Let go" } else { "Resigns" }
  }
}
