// The user's own reports, and which of them still count.
import calls
import fields
import icons { Icon }
import locale
import extra/data_table
import widgets/dialog
import widgets/relative_time { RelativeTime }
import ../../share/comfort { Feeling }
import ../../share/temperature { Scale, Temperature }
import ../../src/office
import ../../src/reports { ListedReport, Report }
import ./feelings { ComfortSummary, FeelingIcon }
import ./layout { Shell }
import ./totals_warning { TotalsWarning }

view ReportsScreen() at "/reports" in Shell {
  live listed = await Server.reports.mine()
  live mine = await Server.reports.my_comfort()
  live scale = await Server.office.scale()

  <title>"My reports"</title>
  <header>
    <hgroup>
      <h1>"My reports"</h1>
      <p>"Only you can see these. A newer report overrides any that it contradicts."</p>
    </hgroup>
    if @listed.first() is some(newest) { <StartOver newest={newest.report}/> }
  </header>
  <TotalsWarning/>
  <ComfortSummary mine={@mine} scale={@scale}/>
  if @listed.is_empty() {
    <div class="empty">
      <p>"You haven't made any reports."</p>
      <a class="button" href="/">"Say how your room feels"</a>
    </div>
  } else {
    <ReportTable listed={@listed} scale={@scale}/>
  }
}

view StartOver(newest: Report) {
  live decision = calls.deciding_on(newest)

  fn delete_all() {
    is_sure = await dialog.confirm(
      "Delete all of your reports?",
      detail: "You won't count in your room's chart until you report again.",
      accept: "Delete them all",
      is_destructive: true,
    )
    if is_sure { await Server.reports.delete_all(@decision.seen) }
  }

  <button on.click={await delete_all()}><Icon name={icons.rotate_ccw}/>"Start over"</button>
}

// A report, with a field for each column to sort by.
data Row {
  number: Int,
  made_at: Moment,
  room: Text,
  reading: Temperature,
  feeling: Feeling,
  is_overridden: Bool,
}

Row is fields.Fields

fn Row.new(listed: ListedReport) -> Row {
  Report { number, observation, room_name, made_at } = listed.report
  Row {
    number,
    made_at,
    room: room_name,
    reading: observation.reading,
    feeling: observation.feeling,
    is_overridden: listed.is_overridden,
  }
}

view ReportTable(listed: List<ListedReport>, scale: Scale) {
  live columns = [
    data_table.column("feeling", "Felt"),
    data_table.column("reading", "Reading"),
    data_table.column("room", "Room"),
    data_table.column("made_at", "When"),
    data_table.column("is_overridden", "Status"),
    data_table.actions_column("Delete"),
  ]
  live table = data_table.table(listed.map(it => Row(it)), row => "{row.number}", @columns)

  <data_table.Table table={@table} label="My reports">
    view cell(row, field) {
      match field {
        "feeling" => <span class="badge {row.feeling.name}">
          <FeelingIcon feeling={row.feeling}/>{row.feeling.label}
        </span>
        "reading" => "{scale.show(row.reading)}"
        "room" => "{row.room}"
        "made_at" => <div>
          <RelativeTime at={row.made_at} is_past={true}/>
          <br/>
          <small class="muted">{locale.date_time(row.made_at)}</small>
        </div>
        "is_overridden" => if row.is_overridden {
          <span class="status muted">"Overridden"</span>
        } else {
          <span class="status success">"Counts"</span>
        }
        else => if listed.first_where(it => it.report.number == row.number) is some(found) {
          <DeleteButton report={found.report} scale={scale}/>
        }
      }
    }
  </data_table.Table>
  <data_table.Footer table={@table}/>
}

view DeleteButton(report: Report, scale: Scale) {
  live decision = calls.deciding_on(report)
  live summary = "{report.observation.feeling.name} at {scale.show(report.observation.reading)}"

  fn delete() {
    is_sure = await dialog.confirm(
      "Delete “{@summary}”?",
      detail: "It will be as if you had never made this report.",
      accept: "Delete the report",
      is_destructive: true,
    )
    if is_sure { await Server.reports.delete(@decision.seen) }
  }

  <button class="ghost icon small" aria-label="Delete {@summary}" on.click={await delete()}>
    <Icon name={icons.trash_2}/>
  </button>
}
