// The controls for how much of the grant each year earns.
import ../controls { Choice, Track }
import ../designer
import ../editing/editor
import ../rules/terms { Terms }
import ../rules/weighting { Percent, Weighting }
import ../words/say

fn label_of(weighting: Weighting) -> Str {
  match weighting {
    :even => "Even"
    :front_loaded => "More early"
    :back_loaded => "More late"
    :custom(_) => "Custom"
  }
}

pub view Weights(current: Terms) {
  live percents = current.year_percents()
  live options: List<Weighting> = [:even, :front_loaded, :back_loaded, :custom(@percents)]

  <Choice
    label="Yearly weighting"
    options={@options}
    chosen={copy current.weighting}
    on.pick={editor.set_terms(Terms { ..current, weighting: value })}
  >
    view name(option) { {label_of(option)} }
  </Choice>

  weights = current.year_weights()

  <div class="years">
    for year, shares in designer.history.plan.shares_by_year() key year {
      <YearRow
        year={year}
        percent={@percents[year]}
        exact={say.percent(weights[year], weights.sum())}
        shares={shares}
        is_fixed={current.years == 1}
      />
    }
  </div>
}

view YearRow(year: Size, percent: Percent, exact: Str, shares: Int, is_fixed: Bool) {
  label = "Year {year + 1}"

  <div class="year">
    <span aria-hidden="true">{label}</span>
    // This starts from the settled terms, so that sliding back returns what other years gave up.
    <Track
      label={label}
      amount={percent}
      shown="{exact}, {say.shares(shares)}"
      high={100}
      is_disabled={is_fixed}
      on.pick={editor.try_terms(editor.settled.terms.with_percent(year, value))}
    />
    <b>{exact}</b>
    <small>{shares.with_commas()}</small>
  </div>
}
