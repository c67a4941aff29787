// The water level's chart and its log.
import locale
import extra/data_table { Query }
import widgets/dialog
import widgets/tooltips
import ../../share/snapshot { Reading }
import ../../src/account
import ../../src/book
import ../../src/levels { Days }
import ./gauge { GaugeCard }
import ./layout { Shell }
import ./level_chart { LevelChart }
import ./order_parts { meters }

table Period | label: Str | days: Days {
  day        | "24 hours" | 1
  week       | "7 days"   | 7
  month      | "30 days"  | 30
}

view LevelScreen(
  edit period: Period = :week,
  edit page: Int = 1,
  edit page_size: Int = 10,
) at "/level" in Shell {
  live me = await Server.account.me()
  live present = await Server.book.present()
  live recent = await Server.levels.recent(@period.days)
  live log = await Server.levels.list(Query { page: @page, page_size: @page_size })
  live may_log = @me.duties.has(:work_shifts)
  live query = Query { page: @page, page_size: @page_size }
  live columns = [
    data_table.column("level", "Level", sortable: false),
    data_table.column("logged.at", "Logged", sortable: false),
    data_table.column("logged.name", "By", sortable: false),
    data_table.actions_column("Actions", width: 120),
  ]
  live table = data_table.table(
    @log.rows,
    reading => "{reading.number}",
    @columns,
    @query,
    server_total: @log.total,
    is_loading: @log.query != @query,
    on.query: (@page, @page_size) = (value.page, value.page_size),
  )

  <title>"Water level"</title>
  <header>
    <hgroup>
      <h1>"Water level"</h1>
      <p>"Conditional orders go by the newest reading that isn't struck out."</p>
    </hgroup>
    <div class="segmented">
      for choice in Period.all {
        <button aria-pressed={choice == @period} on.click={@period = choice}>{choice.label}</button>
      }
    </div>
  </header>
  <div class="with-aside">
    <div class="card">
      if @recent.is_empty() {
        <p class="empty">"Nothing was logged in the last {@period.label}."</p>
      }
      <LevelChart
        readings={@recent}
        marks={@present.marks()}
        from={@present.at - 24h * @period.days}
        to={@present.at}
      />
      <tooltips.Tooltips/>
    </div>
    <GaugeCard snapshot={@present} may_log={@may_log}/>
  </div>
  <data_table.Table table={@table} label="Readings" empty="No level has been logged yet.">
    view cell(reading, field) {
      <ReadingCell reading={reading} field={field} may_strike={@may_log}/>
    }
  </data_table.Table>
  <data_table.Footer table={@table}/>
}

view ReadingCell(reading: Reading, field: Str, may_strike: Bool) {
  match field {
    "level" => {
      if reading.struck is some(struck) {
        <del>{meters(reading.level)}</del><span class="muted">" struck out by {struck.name}"</span>
      } else {
        {meters(reading.level)}
      }
    }
    "logged.at" => "{locale.date_time(reading.logged.at)}"
    "logged.name" => "{reading.logged.name}"
    else => {
      if may_strike and reading.struck is none { <StrikeButton reading={reading}/> }
    }
  }
}

view StrikeButton(reading: Reading) {
  fn strike_out() {
    question = "Strike out {meters(reading.level)}?"
    detail = "It will stay in the log, but won't count. This can't be undone."
    if await dialog.confirm(
      question,
      detail: detail,
      accept: "Strike it out",
      is_destructive: true,
    ) {
      await Server.levels.strike_out(reading.number)
    }
  }

  <button
    class="ghost small"
    aria-label="Strike out {meters(reading.level)}"
    on.click={await strike_out()}
  >
    "Strike out"
  </button>
}
