// Who is up to date, and the record of acknowledgments.
import avatar { Avatar }
import locale
import extra/data_table { Query }
import widgets/relative_time { RelativeTime }
import ../../src/account
import ../../src/briefings
import ../../src/shifts { CrewMember }
import ./layout { Shell }
import ./shift_banner { ShiftBanner }

view ShiftsScreen(edit page: Int = 1, edit page_size: Int = 10) at "/shifts" in Shell {
  live me = await Server.account.me()
  live backlog = await Server.briefings.backlog()
  live crew = await Server.shifts.crew()
  live history = await Server.shifts.history(Query { page: @page, page_size: @page_size })
  live query = Query { page: @page, page_size: @page_size }
  live columns = [
    data_table.column("at", "Acknowledged", sortable: false),
    data_table.column("operator", "By", sortable: false),
    data_table.column("changes", "Changes", sortable: false),
    data_table.column("in_force", "In force", sortable: false),
    data_table.column("conflicts", "Conflicts", sortable: false),
  ]
  live table = data_table.table(
    @history.rows,
    shift => shift.id,
    @columns,
    @query,
    server_total: @history.total,
    is_loading: @history.query != @query,
    on.query: (@page, @page_size) = (value.page, value.page_size),
  )

  <title>"Shifts"</title>
  <hgroup>
    <h1>"Shifts"</h1><p>"Each acknowledgment keeps the briefing exactly as it was read."</p>
  </hgroup>
  if @me.duties.has(:work_shifts) { <ShiftBanner backlog={@backlog}/> }
  if not @crew.is_empty() {
    <div class="crew">
      for member in @crew { <CrewCard member={member}/> }
    </div>
  }
  <h2>
    if @me.duties.has(:review_shifts) { "All acknowledgments" } else { "Your acknowledgments" }
  </h2>
  <data_table.Table
    table={@table}
    label="Acknowledgments"
    empty="Nothing has been acknowledged yet."
  >
    view cell(shift, field) {
      match field {
        "at" => <a class="row-link" href="/shifts/{shift.id}">{locale.date_time(shift.at)}</a>
        else => "{@table.cell_text(shift, field)}"
      }
    }
  </data_table.Table>
  <data_table.Footer table={@table}/>
}

view CrewCard(member: CrewMember) {
  <div class="card">
    <Avatar name={member.name}/>
    <div>
      <b>{member.name}</b>
      if member.acknowledged_at is some(at) {
        <small class="muted">"Acknowledged "<RelativeTime at={at} is_past={true}/></small>
        if member.change_count == 0 {
          <span class="status success">"Up to date"</span>
        } else {
          <span class="status warning">
            "{member.change_count.with_noun("change", "changes")} to read"
          </span>
        }
      } else {
        <span class="status warning">"Nothing acknowledged yet"</span>
      }
    </div>
  </div>
}
