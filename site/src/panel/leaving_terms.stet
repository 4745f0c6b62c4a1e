// The controls for what each kind of leaver keeps.
import ../controls { Slider }
import ../designer
import ../rules/story { Reason }
import ../rules/terms { LeavingTerm, Terms }
import ../words/events
import ../words/say
import ../words/summary

const choices: List<LeavingTerm> = [
  :forfeit, :pro_rata, :extra_months(12), :everything, :keep_vesting,
]

pub view OnLeaving(current: Terms) {
  <section>
    <h2>"What a leaver keeps"</h2>
    <p class="hint">{summary.leaving_rule([:resigns, :for_cause], :forfeit)}</p>
    if designer.story.departure is none {
      <p class="hint">"Add a departure to the staircase to try this."</p>
    }
  </section>
  <TermFor
    reason={:let_go}
    term={current.if_let_go}
    on.pick={designer.try_terms(Terms { ..current, if_let_go: value })}
  />
  <TermFor
    reason={:retires}
    term={current.if_retires}
    on.pick={designer.try_terms(Terms { ..current, if_retires: value })}
  />
  <TermFor
    reason={:death_or_disability}
    term={current.if_death_or_disability}
    on.pick={designer.try_terms(Terms { ..current, if_death_or_disability: value })}
  />
}

view TermFor(reason: Reason, term: LeavingTerm, on.pick: LeavingTerm) {
  live label = Text(events.wording(reason).name)

  // The departure's flag already goes by the reason's bare name.
  live control = "{@label} term"

  fn choose(name: Str) {
    designer.begin(@control)
    on.pick(
      choices.first_where(choice => events.term_name(choice) == name)
        else panic("that isn't offered")
    )
    designer.settle(@control)
  }

  <section>
    <label>
      {@label}
      <select aria-label={@control} value={events.term_name(term)} on.change={choose(value)}>
        for i, choice in choices key i {
          <option value={events.term_name(choice)}>{events.term_name(choice)}</option>
        }
      </select>
    </label>
    if term is :extra_months(extra) {
      <Slider
        label="Extra months ({@label})"
        amount={extra}
        shown={say.counted(extra, "month")}
        low={1}
        high={terms.max_extra_months}
        on.pick={on.pick(:extra_months(value))}
      />
    }
    <p class="hint">{summary.leaving_rule([reason], term)}</p>
  </section>
}
