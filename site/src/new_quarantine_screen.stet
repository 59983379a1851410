// The keeper's form for a quarantine, which shows what it would close before she sets it.
import calls
import router
import time { Date }
import ../../src/account
import ../../src/quarantines { Terms }
import ../../src/traces
import ./layout { Field, Shell }
import ./pond_forms { PondSelect }
import ./reach { ReachSections }

view NewQuarantineScreen() at "/quarantines/new" in Shell {
  live me = await Server.account.me()
  live candidates = await Server.quarantines.candidates()
  var pond_id = ""
  var since: Date? = @me.today

  <title>"Quarantine a pond"</title>
  <hgroup>
    <h1>"Quarantine a pond"</h1>
    <p>"Choose the earliest day on which its fish could have been sick."</p>
  </hgroup>
  <form class="card full-width" on.submit={await set_quarantine(form)}>
    <div class="fields">
      <PondSelect label="Pond" name="pond_id" ranked={@candidates} value={edit @pond_id}/>
      <Field label="From" name="since" type="date" value={edit @since} required/>
      <Field label="Reason, which dealers never see" name="reason" autocomplete="off"/>
    </div>
    <footer>
      <p class="muted">"What's below is a preview. Nothing closes until you set the quarantine."</p>
      <button type="button" on.click={router.push("/quarantines")}>"Cancel"</button>
      <button class="primary">"Set quarantine"</button>
    </footer>
  </form>
  if @since is some(day) and not @pond_id.is_empty() {
    <Preview pond_id={@pond_id} since={day}/>
  } else {
    <p class="empty">"Choose a pond and a day to see what would close."</p>
  }
}

fn set_quarantine(pond_id: Text, terms: Terms) {
  await Server.quarantines.set(pond_id, terms)
  router.push("/quarantines/{pond_id}")
}

view Preview(pond_id: Str, since: Date) {
  live latest = Server.traces.preview(pond_id, since)
  live shown = calls.keep_previous(@latest)

  if @shown.value is some(reach) { <ReachSections reach={reach}/> }
}
