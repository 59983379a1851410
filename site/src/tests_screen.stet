// The ponds' tests, and the keeper's form that records one.
import calls { Seen }
import locale
import time { Date }
import extra/data_table
import extra/data_table { DataTable }
import widgets/dialog
import widgets/toasts
import ../../src/account
import ../../src/pond_tests { Finding, ListedTest, Removal }
import ../../src/ponds { RankedPond }
import ./layout { Field, Shell }
import ./pond_forms { PondSelect }
import ./removing { RemoveButton, confirm_removal }

view TestsScreen() at "/tests" in Shell {
  live me = await Server.account.me()
  live tests = await Server.pond_tests.list()
  live ranked = await Server.ponds.list()
  live columns = [
    data_table.column("day", "Sample taken"),
    data_table.column("pond", "Pond", filter: true),
    data_table.column("finding", "Result", filter: true),
    data_table.column("note", "Note", sortable: false, cell_class: "wrap"),
    data_table.actions_column("Remove"),
  ]
  live table = data_table.table(@tests, row => row.id, @columns, default_sort: "-day")
  var is_recording = false

  <title>"Tests"</title>
  <header>
    <hgroup>
      <h1>"Tests"</h1>
      <p>"A sick result quarantines its pond. A clean one opens nothing by itself."</p>
    </hgroup>
    if @me.may.has(:keep_tests) {
      <button class="primary" disabled={@ranked.is_empty()} on.click={@is_recording = true}>
        "Record a test"
      </button>
    }
  </header>
  <DataTable table={@table} label="Tests" empty="No tests have been recorded yet.">
    view cell(row, field) {
      match field {
        "day" => "{locale.date(row.day)}"
        "finding" => <span class={badge(row.finding)}>{row.finding.name}</span>
        "actions" => if @me.may.has(:keep_tests) { <RemoveTest row={row}/> }
        else => "{@table.cell_text(row, field)}"
      }
    }
  </DataTable>
  if @is_recording {
    <RecordTestDialog ranked={@ranked} today={@me.today} on.close={@is_recording = false}/>
  }
}

table badge(finding: Finding) -> Literal {
  :clean => "badge success"
  :sick  => "badge danger"
}

view RemoveTest(row: ListedTest) {
  live described = "{row.pond}'s {row.finding.name} test of {locale.date(row.day)}"

  action remove() {
    skip if running

    removal = await Server.pond_tests.removal(row.id)
    if await confirm_removal(@described, effect(row.finding, removal)) {
      // allow(unchecked-edit): No refresh changes `removal`, which is just what the question said.
      await Server.pond_tests.remove(Seen.of(removal))
    }
  }

  <RemoveButton described={@described} on.press={remove()}/>
}

fn effect(finding: Finding, removal: Removal) -> Text {
  losing = removal.undone.map(name => "{name}'s quarantine")
    + removal.undone_cleared.map(name => "{name}'s cleared quarantine")
  match finding {
    :sick => "This doesn't lift or change any quarantine."
    :clean if losing.is_empty() => "No release rests on it, so no pond would close."
    :clean => "This undoes its release from {locale.list(losing)}. {what_closes(removal)}"
  }
}

// A cleared quarantine closes nothing unless it's put back.
fn what_closes(removal: Removal) -> Text {
  if removal.undone.is_empty() { return "No pond would close now." }
  closed = if removal.closed.is_empty() { "No open pond" } else { locale.list(removal.closed) }
  "{closed} would close."
}

fn announce(quarantined_from: Date?) {
  since = quarantined_from else return toasts.show("The test is recorded.", kind: :success)
  toasts.show("The pond is in quarantine from {locale.date(since)}.", kind: :warning, duration: 0s)
}

view RecordTestDialog(ranked: [RankedPond], today: Date, on.close) {
  var pond_id = ""
  var day: Date? = today

  // No result is chosen at first, so that nobody saves a sick pond as clean by mistake.
  var finding: Finding? = none

  <dialog.Dialog aria-label="Record a test" on.close={on.close()}>
    <form
      on.submit={
        announce(await Server.pond_tests.record(form))
        form.reset()
        await on.close()
      }
    >
      <h2>"Record a test"</h2>
      <PondSelect label="Pond tested" name="pond_id" ranked={ranked} value={edit @pond_id}/>
      <div class="field-pair">
        <Field label="Day of the sample" name="day" type="date" value={edit @day} required/>
        <div>
          <label>
            "Clean or sick"
            <select name="finding" value={edit @finding} required>
              <option value="">"Choose a result"</option>
              <option value="clean">"Clean"</option>
              <option value="sick">"Sick"</option>
            </select>
          </label>
        </div>
      </div>
      <Field label="Note (optional)" name="note" autocomplete="off"/>
      if @finding is some(:sick)
          and @day is some(day)
          and ranked.first_where(it => it.id == @pond_id) is some(pond) {
        <QuarantineWarning pond={pond} day={day}/>
      }
      <footer>
        <button type="button" on.click={on.close()}>"Cancel"</button>
        <button class="primary">"Record test"</button>
      </footer>
    </form>
  </dialog.Dialog>
}

view QuarantineWarning(pond: RankedPond, day: Date) {
  live first_day = Server.pond_tests.quarantine_day(pond.id, day)

  since = @first_day else return

  <p class="alert warning" role="status">
    if pond.own_since is not none {
      "{pond.details.name}'s quarantine will run from {locale.date(since)}, and keep its reason."
    } else {
      "This quarantines {pond.details.name} from {locale.date(since)}, with the note as its reason."
    }
  </p>
}
