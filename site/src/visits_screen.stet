// The staff's table of every visit.
import locale
import extra/data_table
import extra/data_table { DataTable }
import ../../src/ponds
import ../../src/schedule
import ./layout { Shell }

view VisitsScreen(edit pond: Text? = none) at "/visits" in Shell {
  live visits = await Server.schedule.all(@pond)
  live ranked = await Server.ponds.list()
  live empty = if @pond is none {
    "No dealer has requested a visit yet."
  } else {
    "No visit has had this pond on its day, and none is to come."
  }

  live columns = [
    data_table.column("day", "Day"),
    data_table.column("dealer", "Dealer", filter: true),
    data_table.column("standing", "Status", filter: true),
    data_table.column("route", "Route", sortable: false, cell_class: "wrap"),
    data_table.column("lost", "On its day", sortable: false, cell_class: "wrap"),
    data_table.column("note", "Note", sortable: false, cell_class: "wrap"),
  ]
  live table = data_table.table(@visits, visit => visit.id, @columns, default_sort: "-day")

  <title>"Visits"</title>
  <header>
    <hgroup>
      <h1>"Visits"</h1>
      <p>"Choose a pond to see who may have been there, and who is going."</p>
    </hgroup>
    <label>
      "Pond"
      <select value={edit @pond}>
        <option value="">"Any pond"</option>
        for choice in @ranked { <option value={choice.id}>{choice.details.name}</option> }
      </select>
    </label>
  </header>
  <DataTable table={@table} label="Visits" empty={@empty}>
    view cell(visit, field) {
      match field {
        "day" => <a class="row-link" href="/visits/{visit.id}">{locale.date(visit.day)}</a>
        "standing" => <span class={badge(visit.standing)}>{visit.standing.name}</span>
        "lost" => if not visit.lost.is_empty() {
          <span class="lost warning">"Lost {visit.lost}"</span>
        }
        else => "{@table.cell_text(visit, field)}"
      }
    }
  </DataTable>
}

table badge(standing: schedule.VisitStanding) -> Literal {
  :booked            => "badge standing success"
  :trimmed           => "badge standing warning"
  :over or :canceled => "badge standing"
}
