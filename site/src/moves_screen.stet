// The log of fish moves, and the form that adds to it.
import calls { Seen }
import locale
import time { Date }
import extra/data_table
import extra/data_table { DataTable }
import widgets/dialog
import widgets/toasts
import ../../src/account
import ../../src/moves { ListedMove, Removal }
import ../../src/ponds { RankedPond }
import ./layout { Field, Shell }
import ./pond_forms { PondSelect }
import ./removing { RemoveButton, confirm_removal }

view MovesScreen() at "/moves" in Shell {
  live me = await Server.account.me()
  live log = await Server.moves.list()
  live ranked = await Server.ponds.list()
  live columns = [
    data_table.column("day", "Day"),
    data_table.column("from", "From", filter: true),
    data_table.column("to", "To", filter: true),
    data_table.column("fish_count", "Fish"),
    data_table.column("note", "Note", sortable: false, cell_class: "wrap"),
    data_table.column("recorder", "Recorded by"),
    data_table.actions_column("Remove"),
  ]
  live table = data_table.table(@log, move => move.id, @columns, default_sort: "-day")
  var is_recording = false

  <title>"Fish moves"</title>
  <header>
    <hgroup>
      <h1>"Fish moves"</h1>
      <p>"Tracing can only follow the moves that are recorded here."</p>
    </hgroup>
    <button class="primary" disabled={@ranked.size < 2} on.click={@is_recording = true}>
      "Record a move"
    </button>
  </header>
  if @ranked.size < 2 {
    <p class="empty">"Moves can be recorded once the farm has two ponds."</p>
  } else {
    <DataTable table={@table} label="Fish moves" empty="No moves have been recorded yet.">
      view cell(move, field) {
        match field {
          "day" => "{locale.date(move.day)}"
          "actions" => if @me.may.has(:remove_moves) { <RemoveMove move={move}/> }
          else => "{@table.cell_text(move, field)}"
        }
      }
    </DataTable>
  }
  if @is_recording {
    <RecordMoveDialog ranked={@ranked} today={@me.today} on.close={@is_recording = false}/>
  }
}

view RemoveMove(move: ListedMove) {
  live described = "the move from {move.from} to {move.to} on {locale.date(move.day)}"

  action remove() {
    skip if running

    removal = await Server.moves.removal(move.id)
    if await confirm_removal(@described, effect(removal)) {
      // allow(unchecked-edit): No refresh changes `removal`, which is just what the question said.
      await Server.moves.remove(Seen.of(removal))
    }
  }

  <RemoveButton described={@described} on.press={remove()}/>
}

fn effect(removal: Removal) -> Text {
  if removal.freed.is_empty() {
    "No pond's restriction depends on it."
  } else {
    "This lifts the restriction on {locale.list(removal.freed)}."
  }
}

fn announce(closed: [Text]) {
  if closed.is_empty() { return toasts.show("The move is recorded.", kind: :success) }
  warning = "Those fish were exposed, so this closes {locale.list(closed)}."
  toasts.show(warning, kind: :warning, duration: 0s)
}

view RecordMoveDialog(ranked: [RankedPond], today: Date, on.close) {
  <dialog.Dialog aria-label="Record a fish move" on.close={on.close()}>
    <form
      on.submit={
        // allow(unchecked-edit): This only adds a move, and suggests today's date for it.
        closed = await Server.moves.record(form)
        announce(closed)
        form.reset()
        await on.close()
      }
    >
      <h2>"Record a fish move"</h2>
      <div class="field-pair">
        <PondSelect label="From pond" name="from" ranked={ranked}/>
        <PondSelect label="To pond" name="to" ranked={ranked}/>
        <Field label="Day of the move" name="day" type="date" value={today} required/>
        <Field label="How many fish" name="fish_count" inputmode="numeric" required/>
      </div>
      <Field label="Note (optional)" name="note" autocomplete="off"/>
      <footer>
        <button type="button" on.click={on.close()}>"Cancel"</button>
        <button class="primary">"Record move"</button>
      </footer>
    </form>
  </dialog.Dialog>
}
