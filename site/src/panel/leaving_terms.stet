// The controls for what each kind of leaver keeps.
import ../controls { Slider }
import ../designer
import ../editing/editor
import ../rules/story { Reason }
import ../rules/terms { LeavingTerm, Terms }
import ../words/events
import ../words/say
import ../words/summary

// A select's value can't hold a number of months, so these cases stand for the terms.
table Offer    | term: LeavingTerm {
  forfeit      | :forfeit
  pro_rata     | :pro_rata
  extra_months | :extra_months(12)
  everything   | :everything
  keep_vesting | :keep_vesting
}

fn offer_for(term: LeavingTerm) -> Offer {
  match term {
    :forfeit => :forfeit
    :pro_rata => :pro_rata
    :extra_months(_) => :extra_months
    :everything => :everything
    :keep_vesting => :keep_vesting
  }
}

pub view OnLeaving(current: Terms) {
  <section>
    <h2>"What a leaver keeps"</h2>
    <p class="hint">{summary.leaving_rule([:resigns, :for_cause], :forfeit)}</p>
    if designer.story.departure is none {
      <p class="hint">"Add a departure to the staircase to try this."</p>
    }
  </section>
  <TermFor reason={:let_go} current={current}/>
  <TermFor reason={:retires} current={current}/>
  <TermFor reason={:death_or_disability} current={current}/>
}

view TermFor(reason: Reason, current: Terms) {
  (label, term) = (events.wording(reason).name, current.on_leaving(reason))

  <section>
    <label>
      {label}
      // The departure's flag already goes by the reason's bare name.
      <select
        aria-label="{label} term"
        value={offer_for(term)}
        on.change={editor.set_terms(current.with_leaving_term(reason, value.term))}
      >
        for offer in Offer.all {
          <option value={offer.name}>{events.term_name(offer.term)}</option>
        }
      </select>
    </label>
    if term is :extra_months(extra) {
      <Slider
        label="Extra months ({label})"
        amount={extra}
        shown={say.counted(extra, "month")}
        low={1}
        high={terms.max_extra_months}
        on.pick={editor.try_terms(current.with_leaving_term(reason, :extra_months(value)))}
      />
    }
    <p class="hint">{summary.leaving_rule([reason], term)}</p>
  </section>
}
