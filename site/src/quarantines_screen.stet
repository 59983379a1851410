// The quarantines that are in force, and those that have been cleared.
import icons { Icon }
import locale
import extra/data_table
import ../../src/account
import ../../src/quarantines { InForce }
import ./layout { Shell }
import ./pond_picture { PondPicture }

view QuarantinesScreen() at "/quarantines" in Shell {
  live me = await Server.account.me()
  live in_force = await Server.quarantines.in_force()
  live history = await Server.quarantines.history()
  live columns = [
    data_table.column("name", "Pond"),
    data_table.column("since", "From"),
    data_table.column("cleared_on", "Cleared"),
    data_table.column("reason", "Reason", sortable: false, cell_class: "wrap"),
  ]
  live table = data_table.table(@history, row => row.id, @columns)

  <title>"Quarantines"</title>
  <header>
    <hgroup>
      <h1>"Quarantines"</h1>
      <p>"Each closes its pond, and every pond that its fish went on to."</p>
    </hgroup>
    if @me.may.has(:quarantine) { <QuarantineLink/> }
  </header>
  <QuarantineCards in_force={@in_force}/>
  if not @history.is_empty() {
    <section>
      <h2>"Cleared"</h2>
      <data_table.Table table={@table} label="Cleared quarantines">
        view cell(row, field) {
          match field {
            "since" => "{locale.date(row.since)}"
            "cleared_on" => "{locale.date(row.cleared_on)}"
            else => "{@table.cell_text(row, field)}"
          }
        }
      </data_table.Table>
      <data_table.Footer table={@table}/>
    </section>
  }
}

pub view QuarantineLink() {
  <a class="button primary" href="/quarantines/new">
    <Icon name={icons.shield_alert}/>
    "Quarantine a pond"
  </a>
}

pub view QuarantineCards(in_force: [InForce]) {
  if in_force.is_empty() {
    <p class="empty">"No pond is in quarantine."</p>
  } else {
    <div class="cards">
      for quarantine in in_force { <QuarantineCard quarantine={quarantine}/> }
    </div>
  }
}

view QuarantineCard(quarantine: InForce) {
  <a
    class="card quarantine"
    href="/quarantines/{quarantine.pond_id}"
    aria-label="{quarantine.name}'s quarantine"
  >
    <PondPicture variety={quarantine.variety}/>
    <div>
      <h3>{quarantine.name}</h3>
      <p class="muted">
        "From {locale.date(quarantine.terms.since)}"
        if not quarantine.terms.reason.is_blank() { " · {quarantine.terms.reason}" }
      </p>
      <p class="traced">
        if quarantine.traced.is_empty() {
          "No other pond is traced."
        } else {
          "Traced to {locale.list(quarantine.traced)}."
        }
      </p>
    </div>
  </a>
}
