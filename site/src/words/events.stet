// What each life event is called, and each term for leaving.
import ../rules/story { Grip, Reason, Story }
import ../rules/terms { LeavingTerm }

pub fn title(story: Story, grip: Grip) -> Text {
  match grip {
    :leave(i) | :leave_end(i) => if story.leaves.size == 1 { "Leave" } else { "Leave {i + 1}" }
    :sale => "Company sold"
    :departure => wording(story.departure?.reason else return "").name
  }
}

// A reason as a label, after "doesn't cover", and after "someone who".
pub data Wording { name: Literal, noun: Literal, verb: Literal }

pub fn wording(reason: Reason) -> Wording {
  (name, noun, verb): (Literal, Literal, Literal) = match reason {
    :resigns => ("Resigns", "resigning", "resigns")
    :for_cause => ("Dismissed for cause", "dismissal for cause", "is dismissed for cause")
    :let_go => ("Let go", "being let go", "is let go")
    :retires => ("Retires", "retiring", "retires")
    :death_or_disability =>
      ("Death or disability", "death or disability", "leaves through death or disability")
  }

  Wording { name, noun, verb }
}

pub fn term_name(term: LeavingTerm) -> Str {
  match term {
    :forfeit => "Forfeit"
    :pro_rata => "Pro rata"
    :extra_months(_) => "Extra months"
    :everything => "Everything"
    :keep_vesting => "Keep vesting"
  }
}
