// The dated schedule.
import browser
import icons { Icon }
import extra/data_table
import ./designer
import ./words/rows { Row, rows, to_csv }
import ./words/say

// These widths are in pixels, and are for paper. schedule.css fits the columns to a screen.
const table_width = 800
const date_width = 112
const least_number_width = 96
const digit_width = 8
const cell_padding = 24

// In a narrow row, words up to this long stay on one line, as "Installment, moved from Jan 31,
// 2029" does. schedule.css wraps and shrinks longer ones.
const max_short_letters = 40

// The totals are running ones, so the rows can't be sorted out of the order of their dates.
fn columns_for(granted: Int) -> List<data_table.Column> {
  // The four numbers each have room for the whole grant, and the words get the rest.
  width = max(cell_padding + digit_width * granted.with_commas().size, least_number_width)
  rest = table_width - date_width - 4 * width
  [
    data_table.column("date", "Date", sortable: false, width: date_width),
    data_table.column("what", "What happens", sortable: false, width: rest, cell_class: "wrap"),
    data_table.column("shares", "That day", sortable: false, width: width, cell_class: "card-top"),
    data_table.column("vested", "Vested", sortable: false, width: width, cell_class: "total"),
    data_table.column("unvested", "Unvested", sortable: false, width: width, cell_class: "total"),
    data_table.column("forfeited", "Forfeited", sortable: false, width: width, cell_class: "total"),
  ]
}

pub view Schedule() {
  live listed = rows(designer.history)

  live columns = columns_for(designer.terms.shares)
  live table = data_table.table(@listed, row => "{row.date}", @columns, is_paged: false)

  <section class="sheet schedule" aria-labelledby="schedule-title">
    <header>
      <h2 id="schedule-title">"Dated schedule"</h2>
      <button
        class="small"
        on.click={Files.download(File([to_csv(@listed)], "vesting-schedule.csv"))}
      >
        <Icon name={icons.download}/>
        "Download CSV"
      </button>
    </header>
    // With `in-pane`, the rows become cards whenever the table is narrow, as on an upright tablet,
    // and not only on a phone's screen.
    <data_table.Table
      table={@table}
      label="Dated schedule"
      class="rows in-pane"
      style.--digits={designer.terms.shares.with_commas().size}
    >
      view cell(row, field) { <Cell row={row} field={field}/> }
    </data_table.Table>
  </section>
}

view Cell(row: Row, field: Str) {
  match field {
    "date" => "{say.date(row.date)}"
    "what" => <span
      class="what"
      class.long={row.what.size > max_short_letters}
      style.--letters={row.what.size}
      data-event={row.kind}
    >
      {row.what}
    </span>
    "shares" => if row.shares > 0 { <b>"+{row.shares.with_commas()}"</b> } else { "–" }
    "vested" => "{row.vested.with_commas()}"
    "unvested" => "{row.unvested.with_commas()}"
    else => "{row.forfeited.with_commas()}"
  }
}
