// The dated schedule.
import browser
import icons { Icon }
import extra/data_table
import ./designer
import ./words/rows { Row, rows, to_csv }
import ./words/say

// The totals are running ones, so the rows can't be sorted out of the order of their dates.
fn columns_for(granted: Int) -> List<data_table.Column> {
  // These widths are for paper. schedule.css fits the columns to a screen.
  width = max(24 + 8 * granted.with_commas().size, 96)
  rest = 688 - 4 * width
  [
    data_table.column("date", "Date", sortable: false, width: 112),
    data_table.column("what", "What happens", sortable: false, width: rest, cell_class: "wrap"),
    data_table.column("shares", "That day", sortable: false, width: width, cell_class: "card-top"),
    data_table.column("vested", "Vested", sortable: false, width: width, cell_class: "total"),
    data_table.column("unvested", "Unvested", sortable: false, width: width, cell_class: "total"),
    data_table.column("forfeited", "Forfeited", sortable: false, width: width, cell_class: "total"),
  ]
}

pub view Schedule() {
  live listed = rows(designer.history)

  live columns = columns_for(designer.terms.shares)
  live table = data_table.table(@listed, row => "{row.date}", @columns, is_paged: false)

  <section class="sheet schedule" aria-labelledby="schedule-title">
    <header>
      <h2 id="schedule-title">"Dated schedule"</h2>
      <button
        class="small"
        on.click={Files.download(File([to_csv(@listed)], "vesting-schedule.csv"))}
      >
        <Icon name={icons.download}/>
        "Download CSV"
      </button>
    </header>
    <data_table.Table
      table={@table}
      label="Dated schedule"
      class="rows in-pane"
      style.--digits={designer.terms.shares.with_commas().size}
    >
      view cell(row, field) { <Cell row={row} field={field}/> }
    </data_table.Table>
  </section>
}

view Cell(row: Row, field: Str) {
  match field {
    "date" => "{say.date(row.date)}"
    "what" => <span
      class="what"
      class.long={row.what.size > 40}
      style.--letters={row.what.size}
      data-event={row.kind}
    >
      {row.what}
    </span>
    "shares" => if row.shares > 0 { <b>"+{row.shares.with_commas()}"</b> } else { "–" }
    "vested" => "{row.vested.with_commas()}"
    "unvested" => "{row.unvested.with_commas()}"
    else => "{row.forfeited.with_commas()}"
  }
}
