// The dated schedule.
import browser
import icons { Icon }
import extra/data_table
import ./designer
import ./words/rows { Row, rows, to_csv }
import ./words/say

pub view Schedule() {
  live listed = rows(designer.history)

  // The totals are running ones, so the rows only make sense in the order of their dates.
  live columns = [
    data_table.column("date", "Date", sortable: false, width: 112),
    data_table.column("what", "What happens", sortable: false, width: 300, cell_class: "wrap"),
    data_table.column("shares", "Shares vesting", sortable: false),
    data_table.column("vested", "Vested", sortable: false),
    data_table.column("unvested", "Unvested", sortable: false),
    data_table.column("forfeited", "Forfeited", sortable: false),
  ]
  live table = data_table.table(@listed, row => "{row.date}", @columns, is_paged: false)

  <section class="sheet schedule" aria-labelledby="schedule-title">
    <header>
      <h2 id="schedule-title">"Dated schedule"</h2>
      <button
        class="small"
        on.click={Files.download(File([to_csv(@listed)], "vesting-schedule.csv"))}
      >
        <Icon name={icons.download}/>
        "Download CSV"
      </button>
    </header>
    <data_table.Table table={@table} label="Dated schedule" cards={false} class="pin-first rows">
      view cell(row, field) { <Cell row={row} field={field}/> }
    </data_table.Table>
  </section>
}

view Cell(row: Row, field: Str) {
  match field {
    "date" => "{say.date(row.date)}"
    "what" => <span class="what" data-event={row.kind}>{row.what}</span>
    "shares" => if row.shares > 0 { <b>"+{row.shares.with_commas()}"</b> } else { "–" }
    "vested" => "{row.vested.with_commas()}"
    "unvested" => "{row.unvested.with_commas()}"
    else => "{row.forfeited.with_commas()}"
  }
}
