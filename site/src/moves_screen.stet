// The log of fish moves, and the form that adds to it.
import locale
import time { Date }
import extra/data_table
import extra/data_table { DataTable }
import widgets/dialog
import widgets/toasts
import ../../src/account
import ../../src/moves
import ../../src/ponds { RankedPond }
import ./layout { Field, Shell }
import ./pond_forms { PondSelect }

view MovesScreen() at "/moves" in Shell {
  live me = await Server.account.me()
  live log = await Server.moves.list()
  live ranked = await Server.ponds.list()
  live columns = [
    data_table.column("day", "Day"),
    data_table.column("from", "From", filter: true),
    data_table.column("to", "To", filter: true),
    data_table.column("fish_count", "Fish"),
    data_table.column("note", "Note", sortable: false, cell_class: "wrap"),
    data_table.column("recorder", "Recorded by"),
  ]
  live table = data_table.table(@log, move => move.id, @columns, default_sort: "-day")
  var is_recording = false

  <title>"Fish moves"</title>
  <header>
    <hgroup>
      <h1>"Fish moves"</h1>
      <p>"Tracing can only follow the moves that are recorded here."</p>
    </hgroup>
    <button class="primary" disabled={@ranked.size < 2} on.click={@is_recording = true}>
      "Record a move"
    </button>
  </header>
  if @ranked.size < 2 {
    <p class="empty">"Moves can be recorded once the farm has two ponds."</p>
  } else {
    <DataTable table={@table} label="Fish moves" empty="No moves have been recorded yet.">
      view cell(move, field) {
        match field {
          "day" => "{locale.date(move.day)}"
          else => "{@table.cell_text(move, field)}"
        }
      }
    </DataTable>
  }
  if @is_recording {
    <RecordMoveDialog ranked={@ranked} today={@me.today} on.close={@is_recording = false}/>
  }
}

view RecordMoveDialog(ranked: [RankedPond], today: Date, on.close) {
  <dialog.Dialog aria-label="Record a fish move" on.close={on.close()}>
    <form
      on.submit={
        // allow(unchecked-edit): This only adds a move, and suggests today's date for it.
        await Server.moves.record(form)
        toasts.show("The move is recorded.", kind: :success)
        form.reset()
        await on.close()
      }
    >
      <h2>"Record a fish move"</h2>
      <div class="field-pair">
        <PondSelect label="From pond" name="from" ranked={ranked}/>
        <PondSelect label="To pond" name="to" ranked={ranked}/>
        <Field label="Day of the move" name="day" type="date" value={today} required/>
        <Field label="How many fish" name="fish_count" inputmode="numeric" required/>
      </div>
      <Field label="Note (optional)" name="note" autocomplete="off"/>
      <footer>
        <button type="button" on.click={on.close()}>"Cancel"</button>
        <button class="primary">"Record move"</button>
      </footer>
    </form>
  </dialog.Dialog>
}
