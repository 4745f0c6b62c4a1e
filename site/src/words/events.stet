// What each life event is called, and each term for leaving.
import ../rules/story { Grip, Reason, Story }
import ../rules/terms { LeavingTerm }

pub fn title(story: Story, grip: Grip) -> Text {
  match grip {
    :leave(i) | :leave_end(i) => if story.leaves.size == 1 { "Leave" } else { "Leave {i + 1}" }
    :sale => "Company sold"
    :departure => reason_name(story.departure?.reason else return "")
  }
}

pub table reason_name(reason: Reason) -> Str {
  :resigns             => "Resigns"
  :for_cause           => "Dismissed for cause"
  :let_go              => "Let go"
  :retires             => "Retires"
  :death_or_disability => "Death or disability"
}

pub fn term_name(term: LeavingTerm) -> Str {
  match term {
    :forfeit => "Forfeit"
    :pro_rata => "Pro rata"
    :extra_months(_) => "Extra months"
    :everything => "Everything"
    :keep_vesting => "Keep vesting"
  }
}
