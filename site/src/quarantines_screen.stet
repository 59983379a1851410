// The quarantines that are in force, and those that have been cleared.
import icons { Icon }
import locale
import extra/data_table
import widgets/dialog
import widgets/toasts
import ../../src/account
import ../../src/quarantines { Cleared, InForce, PuttingBack }
import ./layout { Shell }
import ./pond_picture { PondPicture }

view QuarantinesScreen() at "/quarantines" in Shell {
  live me = await Server.account.me()
  live in_force = await Server.quarantines.in_force()
  live history = await Server.quarantines.history()
  live columns = [
    data_table.column("name", "Pond"),
    data_table.column("since", "From"),
    data_table.column("cleared_on", "Cleared"),
    data_table.column("reason", "Reason", sortable: false, cell_class: "wrap"),
    data_table.actions_column("Put back", width: 112),
  ].filter(column => not column.is_actions or @me.may.has(:quarantine))
  live table = data_table.table(@history, row => row.id, @columns)
  var question: (Cleared, PuttingBack)? = none

  // Every row offers this, and the server says why if that quarantine can't be put back.
  action ask(row: Cleared) {
    restart if running

    @question = (row, await Server.quarantines.putting_back(row.id))
  }

  <title>"Quarantines"</title>
  <header>
    <hgroup>
      <h1>"Quarantines"</h1>
      <p>"From its first day, each closes its pond, and every pond that its fish went on to."</p>
    </hgroup>
    if @me.may.has(:quarantine) { <QuarantineLink/> }
  </header>
  <QuarantineCards in_force={@in_force}/>
  if not @history.is_empty() {
    <section>
      <h2>"Cleared"</h2>
      <data_table.Table table={@table} label="Cleared quarantines">
        view cell(row, field) {
          match field {
            "since" => "{locale.date(row.since)}"
            "cleared_on" => "{locale.date(row.cleared_on)}"
            "actions" => <button
              class="small"
              aria-label="Put back {described(row)}"
              on.click={ask(row)}
            >
              "Put back"
            </button>
            else => "{@table.cell_text(row, field)}"
          }
        }
      </data_table.Table>
      <data_table.Footer table={@table}/>
    </section>
  }

  if @question is some((row, shown)) {
    <PutBackDialog row={row} shown={shown} on.close={@question = none}/>
  }
}

fn described(row: Cleared) -> Text { "{row.name}'s quarantine from {locale.date(row.since)}" }

// `dialog.confirm` would withdraw its question if the row went, and she wouldn't be told why.
view PutBackDialog(row: Cleared, shown: PuttingBack, on.close) {
  <dialog.AlertDialog aria-label="Put back a quarantine" on.close={on.close()}>
    <form
      on.submit={
        announce(row.name, await Server.quarantines.put_back(row.id))
        await on.close()
      }
    >
      <h2>"Put back {described(row)}?"</h2>
      <p class="muted">{effect(shown)}</p>
      <footer>
        <button type="button" on.click={on.close()}>"Cancel"</button>
        <button class="primary">"Put it back"</button>
      </footer>
    </form>
  </dialog.AlertDialog>
}

fn effect(shown: PuttingBack) -> Text {
  closed = if shown.closed.is_empty() { "No open pond" } else { locale.list(shown.closed) }
  var message = "{closed} would close today."
  for name in shown.unreleased {
    message.add(" A release of {name} won't come back, since its test was removed.")
  }

  message
}

// More may have closed than the question said, so this stays until it's dismissed.
fn announce(name: Str, closed: [Text]) {
  message = "{name}'s quarantine is back."
  if closed.is_empty() { return toasts.show(message, kind: :success) }
  toasts.show("{message} This closes {locale.list(closed)}.", kind: :warning, duration: 0s)
}

pub view QuarantineLink() {
  <a class="button primary" href="/quarantines/new">
    <Icon name={icons.shield_alert}/>
    "Quarantine a pond"
  </a>
}

pub view QuarantineCards(in_force: [InForce]) {
  if in_force.is_empty() {
    <p class="empty">"No pond is in quarantine."</p>
  } else {
    <div class="cards">
      for quarantine in in_force { <QuarantineCard quarantine={quarantine}/> }
    </div>
  }
}

view QuarantineCard(quarantine: InForce) {
  <a
    class="card quarantine"
    href="/quarantines/{quarantine.pond_id}"
    aria-label="{quarantine.name}'s quarantine"
  >
    <PondPicture variety={quarantine.variety}/>
    <div>
      <h3>{quarantine.name}</h3>
      <p class="muted">
        "From {locale.date(quarantine.terms.since)}"
        if not quarantine.terms.reason.is_blank() { " · {quarantine.terms.reason}" }
      </p>
      <p class="traced">
        if quarantine.traced.is_empty() {
          "No other pond is traced."
        } else {
          "Traced to {locale.list(quarantine.traced)}."
        }
      </p>
    </div>
  </a>
}
