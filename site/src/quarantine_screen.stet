// One quarantine: what it has closed, and the keeper's buttons to change or clear it.
import calls
import editing { Draft }
import locale
import router
import time { Date }
import widgets/dialog
import widgets/toasts
import ../../share/first_day { has_begun }
import ../../src/account
import ../../src/quarantines { Clearing, Terms }
import ../../src/releases { ReleaseStanding }
import ../../src/traces
import ./layout { Field, Shell }
import ./reach { ReachSections }

view QuarantineScreen(pond_id: Text) at "/quarantines/{pond_id}" in Shell {
  live me = await Server.account.me()
  live report = await Server.traces.report(pond_id)
  live sick_count = @report.clearing.sick_count
  var form_sick_count: Int? = none  // as the form was opened, or none while it's closed

  <title>"{@report.name} in quarantine"</title>
  <header>
    <hgroup>
      <h1>"{@report.name} in quarantine"</h1>
      <p>
        "From {locale.date(@report.terms.since, :full)}"
        if not @report.terms.reason.is_blank() { " · {@report.terms.reason}" }
      </p>
    </hgroup>
    if @me.may.has(:quarantine) {
      <button on.click={@form_sick_count = @sick_count}>"Change"</button>
      <ClearButton
        name={@report.name}
        clearing={@report.clearing}
        since={@report.terms.since}
        today={@me.today}
      />
    }
  </header>
  <ReachSections reach={@report.reach}>
    view footer(contact) {
      standing = contact.standing else return
      <div class="release row">
        <StandingBadge standing={standing}/>
        if @me.may.has(:release) and standing is not :released {
          <button
            class="small"
            class.primary={standing is :ready}
            aria-label="Release {contact.name}"
            on.click={await release(pond_id, contact.pond_id, contact.name)}
          >
            "Release"
          </button>
        }
      </div>
    }
  </ReachSections>
  if @form_sick_count is some(count) {
    <TermsDialog
      pond_id={pond_id}
      terms={@report.terms}
      sick_count={count}
      is_outdated={count != @sick_count}
      on.close={@form_sick_count = none}
    />
  }
}

view StandingBadge(standing: ReleaseStanding) {
  match standing {
    :released => <span class="badge success">"Released"</span>
    :ready => <span class="badge primary">"Ready to release"</span>
    :waiting(day) => <span class="badge">
      "A sample counts from {locale.date(day, :month_and_day)}"
    </span>
  }
}

fn release(source_id: Text, pond_id: Text, name: Text) {
  freed = await Server.releases.release(source_id, pond_id)
  var message = "{name} is released."
  if not freed.has(name) { message.add(" Another quarantine keeps it closed.") }
  if not freed.is_empty() {
    message.add(" This lifts the restriction on {locale.list(freed)}.")
  }

  toasts.show(message, kind: :success)
}

view ClearButton(name: Str, clearing: Clearing, since: Date, today: Date) {
  live decision = calls.deciding_on(clearing)

  action clear() {
    skip if running

    if await dialog.confirm(
      "Clear {name}?",
      detail: outcome(clearing, since, today),
      accept: "Clear it",
    ) {
      await Server.quarantines.clear(@decision.seen)
      toasts.show("{name} is cleared.", kind: :success)
      router.replace("/quarantines")
    }
  }

  <button class="primary" on.click={clear()}>"Clear this pond"</button>
}

fn outcome(clearing: Clearing, since: Date, today: Date) -> Text {
  var sentences = List<Text>()
  if not has_begun(since, today) {
    sentences.push("This quarantine doesn't begin until {locale.date(since)}.")
  }

  if not clearing.freed.is_empty() {
    sentences.push("This lifts the restriction on {locale.list(clearing.freed)}.")
  }

  if not clearing.not_ready.is_empty() {
    sentences.push("{locale.list(clearing.not_ready)} would reopen without being ready to release.")
  }

  if not clearing.still_closed.is_empty() {
    sentences.push("Another quarantine keeps {locale.list(clearing.still_closed)} closed.")
  }

  sentences.join(" ")
}

view TermsDialog(pond_id: Str, terms: Terms, sick_count: Int, is_outdated: Bool, on.close) {
  var draft = Draft.of(terms)

  <dialog.Dialog aria-label="Change the quarantine" on.close={on.close()}>
    <form
      edits={edit @draft}
      key={pond_id}
      on.submit={
        await Server.quarantines.change(pond_id, sick_count, form)
        await on.close()
      }
    >
      <h2>"Change the quarantine"</h2>
      <p class="muted">"An earlier day may close more ponds, and a later one may reopen some."</p>
      if is_outdated {
        <p class="alert warning" role="status">
          "A sick result has come in. To choose a later day, cancel and open this form again."
        </p>
      }
      <Field label="From" type="date" value={edit @draft.since} required/>
      <Field label="Reason, which dealers never see" value={edit @draft.reason}/>
      <footer>
        <button type="button" on.click={on.close()}>"Cancel"</button>
        <button class="primary">"Save"</button>
      </footer>
    </form>
  </dialog.Dialog>
}
