// The report on one test.
import icons { Icon }
import locale
import extra/data_table { column }
import ../attempt { Attempt }
import ../diary
import ../playtest { Playtest }
import ../report
import ../review
import ../wording { clock, listed }
import ./diary_list { DiaryList }
import ./report_actions { ReportActions }
import ./timeline { Legend, Timeline, TimelineInWords }

pub view ReportPage(playtest: Playtest) {
  live untried = playtest.attempts.filter(it => not report.was_tried(it))

  <title>"Report on {playtest.booking.team} · Hint Clock"</title>
  <header>
    <hgroup>
      <p class="eyebrow">
        "{playtest.booking.hunt} · {locale.date_time(Moment.from_seconds(playtest.started))}"
      </p>
      <h1>"Report on {playtest.booking.team}"</h1>
    </hgroup>
    <ReportActions playtest={playtest}/>
  </header>
  <div class="stack">
    <Figures playtest={playtest}/>
    if @untried.size < playtest.attempts.size {
      <Legend has_legwork={playtest.attempts.any(it => not it.lasting_spells().is_empty())}/>
    }
    for i, attempt in playtest.attempts key i {
      if report.was_tried(attempt) { <PuzzleReport attempt={attempt}/> }
    }
    if not @untried.is_empty() {
      <p class="muted">"Not tried: {listed(@untried.map(it => it.puzzle.label()))}."</p>
    }
    <InsightTable rows={report.insight_rows(playtest)}/>
  </div>
}

view Figures(playtest: Playtest) {
  live totals = report.totals(playtest)

  <section class="leaf" aria-label="Totals">
    <dl class="stats">
      <div><dt>"Solved"</dt><dd>"{@totals.solved} of {playtest.attempts.size}"</dd></div>
      <div class="working">
        <dt>"Working"</dt>
        <dd>{clock(@totals.working)} <small>" {@totals.percents().0}%"</small></dd>
        if @totals.legwork > 0 {
          <dd class="of-which">{report.of_which(@totals.legwork)}</dd>
        }
      </div>
      <div class="stuck">
        <dt>"Stuck"</dt><dd>{clock(@totals.stuck)} <small>" {@totals.percents().1}%"</small></dd>
      </div>
      <div class="hints">
        <dt>"Hints given"</dt>
        <dd>"{@totals.hints}"</dd>
        if @totals.asked_for > 0 {
          <dd class="of-which">{report.of_which_asked_for(@totals.asked_for)}</dd>
        }
      </div>
      <div><dt>"Skips ahead"</dt><dd>"{@totals.skips}"</dd></div>
    </dl>
    <small>
      "A team is stuck while every insight within its reach has taken longer than the wait for its first hint, unless you’ve said that they’re close."
      if @totals.legwork > 0 {
        " Legwork counts toward no wait, and is left out of an insight’s time within reach."
      }
    </small>
  </section>
}

view PuzzleReport(attempt: Attempt) {
  live entries = diary.entries(attempt)

  <section class="leaf puzzle-report" aria-label={attempt.puzzle.label()}>
    <div class="row">
      <h2>{attempt.puzzle.label()}</h2>
      <p class="muted verdict">{report.verdict(attempt)}</p>
    </div>
    <Timeline attempt={attempt}/>
    for i, skip in review.skips(attempt) key i {
      <p class="skip"><Icon name={icons.redo_dot}/><span>{report.describe_skip(skip)}</span></p>
    }
    <DiaryList entries={@entries.filter(it => it.kind is :note | :legwork)}/>
    <details>
      <summary>"The timeline in words"</summary><TimelineInWords attempt={attempt}/>
    </details>
    if not @entries.is_empty() {
      <details>
        <summary>"Everything that happened"</summary><DiaryList entries={@entries}/>
      </details>
    }
  </section>
}

view InsightTable(rows: List<report.InsightRow>) {
  live columns = [
    column("insight", "Insight", width: 340, cell_class: "wrap"),
    column("puzzle", "Puzzle"),
    column("outcome", "Outcome"),
    column("searched", "Time within reach"),
    column("hints", "Hints given"),
  ]

  live table =
    data_table.table(rows, row => row.id, @columns, default_sort: "-searched", is_paged: false)

  <section class="leaf" aria-label="Every insight">
    <h2>"Which insights took longest?"</h2>
    <data_table.Table table={@table} label="Insights" empty="No insights have been tested.">
      view cell(row, field) {
        match field {
          "searched" => if row.searched is some(time) { {clock(time)} } else { "–" }
          "hints" => "{row.hints} of {row.hints_written}"
          else => "{@table.cell_text(row, field)}"
        }
      }
    </data_table.Table>
  </section>
}
