// The staff's first screen: who's coming, and what's closed.
import locale
import time { Date }
import ../../share/first_day { has_begun }
import ../../src/account { Me }
import ../../src/releases { Prospect }
import ../../src/schedule { Overview }
import ./quarantines_screen { QuarantineCards, QuarantineLink }
import ./visit_cards { VisitCards }

pub view FarmHome(me: Me) {
  live loaded = Server.schedule.overview()

  <header>
    <hgroup><h1>"Today at the farm"</h1><p>{locale.date(me.today, :full)}</p></hgroup>
    if me.may.has(:quarantine) and (@loaded?.pond_count else 0) > 0 { <QuarantineLink/> }
  </header>
  match @loaded {
    none => <div class="skeleton" style.height="12rem"></div>
    some(overview) if overview.pond_count == 0 => <FirstSteps/>
    some(overview) => <Sections overview={overview} today={me.today}/>
  }
}

view FirstSteps() {
  <div class="empty">
    <p>"Dealers can plan visits once the keeper has added some ponds and ranked them."</p>
    <a class="button primary" href="/ponds">"Go to the ponds"</a>
  </div>
}

view Sections(overview: Overview, today: Date) {
  live begun = overview.in_force.filter(it => has_begun(it.terms.since, today))
  live to_begin = overview.in_force.filter(it => not has_begun(it.terms.since, today))

  <dl class="stats">
    <div><dt>"Visits today"</dt><dd>"{overview.todays.size}"</dd></div>
    <div><dt>"Visits after today"</dt><dd>"{overview.later_count}"</dd></div>
    <div><dt>"Routes trimmed"</dt><dd>"{overview.trimmed_count}"</dd></div>
    <div><dt>"Ponds open"</dt><dd>"{overview.open_count} of {overview.pond_count}"</dd></div>
  </dl>
  if not @begun.is_empty() {
    <section><h2>"In quarantine"</h2><QuarantineCards in_force={@begun}/></section>
  }
  if not @to_begin.is_empty() {
    <section><h2>"Quarantines to come"</h2><QuarantineCards in_force={@to_begin}/></section>
  }
  if not overview.prospects.ready.is_empty() {
    <section class="ready">
      <hgroup>
        <h2>"Ready to release"</h2>
        <p>"These have tested clean, and stay closed until the keeper releases them."</p>
      </hgroup>
      <ProspectList prospects={overview.prospects.ready}/>
    </section>
  }
  if not overview.prospects.to_test.is_empty() {
    <section class="to-test">
      <hgroup><h2>"Ready for a test"</h2><p>"A sample that's taken today would count."</p></hgroup>
      <ProspectList prospects={overview.prospects.to_test}/>
    </section>
  }
  <section class="today">
    <h2>"At the gate today"</h2>
    if overview.todays.is_empty() { <p class="muted">"No dealer is expected today."</p> }
    <VisitCards passes={overview.todays} shows_dealer/>
  </section>
  <section class="later">
    <h2>"Coming up"</h2>
    if overview.next.is_empty() { <p class="muted">"No later visit has been requested."</p> }
    <VisitCards passes={overview.next} shows_dealer/>
    if overview.later_count > overview.next.size { <a href="/visits">"See every visit"</a> }
  </section>
}

view ProspectList(prospects: [Prospect]) {
  <ul class="list">
    for prospect in prospects {
      <li>
        <div>
          <strong>{prospect.name}</strong>
          <small>
            "Traced from "
            for i, source in prospect.sources {
              if i > 0 { ", " }
              <a href="/quarantines/{source.id}">{source.name}</a>
            }
          </small>
        </div>
      </li>
    }
  </ul>
}
