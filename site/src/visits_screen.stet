// The staff's table of every visit.
import locale
import extra/data_table
import extra/data_table { DataTable }
import ../../src/schedule
import ./layout { Shell }

view VisitsScreen() at "/visits" in Shell {
  live visits = await Server.schedule.all()
  live columns = [
    data_table.column("day", "Day"),
    data_table.column("dealer", "Dealer", filter: true),
    data_table.column("standing", "Status", filter: true),
    data_table.column("route", "Route", sortable: false, cell_class: "wrap"),
    data_table.column("note", "Note", sortable: false, cell_class: "wrap"),
  ]
  live table = data_table.table(@visits, visit => visit.id, @columns, default_sort: "-day")

  <title>"Visits"</title>
  <hgroup>
    <h1>"Visits"</h1>
    <p>"Search for a pond to see who has been there, and who is going."</p>
  </hgroup>
  <DataTable table={@table} label="Visits" empty="No dealer has requested a visit yet.">
    view cell(visit, field) {
      match field {
        "day" => <a class="row-link" href="/visits/{visit.id}">{locale.date(visit.day)}</a>
        "standing" => <span class={badge(visit.standing)}>{visit.standing.name}</span>
        else => "{@table.cell_text(visit, field)}"
      }
    }
  </DataTable>
}

table badge(standing: schedule.Standing) -> Literal {
  :booked            => "badge standing success"
  :trimmed           => "badge standing warning"
  :over or :canceled => "badge standing"
}
