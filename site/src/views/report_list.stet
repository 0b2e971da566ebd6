// Every test that has been run in this browser, side by side.
import fields
import locale
import extra/data_table { column }
import ../desk
import ../playtest { Booking, Playtest }
import ../report { Totals }
import ../shelf
import ../wording { clock }

data Row { booking: Booking, started: Moment, puzzles: Int, totals: Totals }
Row is fields.Fields

fn row_for(playtest: Playtest) -> Row {
  Row {
    booking: playtest.booking,
    started: Moment.from_seconds(playtest.started),
    puzzles: playtest.attempts.size,
    totals: report.totals(playtest),
  }
}

pub view ReportList() {
  live columns = [
    column("booking.team", "Team"),
    column("booking.hunt", "Hunt"),
    column("started", "Begun"),
    column("totals.solved", "Solved"),
    column("totals.working", "Working"),
    column("totals.stuck", "Stuck"),
    column("totals.hints", "Hints"),
    column("totals.skips", "Skips"),
  ]

  live finished = shelf.finished.map(row_for)
  live rows = if desk.under_way is some(playtest) {
    @finished + [row_for(playtest)]
  } else {
    @finished
  }

  live table = data_table.table(
    @rows,
    row => "{row.booking.id}",
    @columns,
    default_sort: "-started",
    is_paged: false,
  )

  <title>"Reports · Hint Clock"</title>
  <header><h1>"Reports"</h1><a href="?screen=sample">"See a sample report"</a></header>
  <div class="leaf">
    <data_table.Table
      table={@table}
      label="Tests"
      empty="Each test that you run will have its report here."
    >
      view cell(row, field) {
        match field {
          "booking.team" => {
            <a class="row-link" href="?screen=reports&test={row.booking.id}">{row.booking.team}</a>
            if desk.under_way?.booking == row.booking {
              " " <span class="badge success">"Under way"</span>
            }
          }
          "started" => "{locale.date_time(row.started)}"
          "totals.solved" => "{row.totals.solved} of {row.puzzles}"
          "totals.working" => "{clock(row.totals.working)}"
          "totals.stuck" => "{clock(row.totals.stuck)}"
          else => "{@table.cell_text(row, field)}"
        }
      }
    </data_table.Table>
  </div>
}
