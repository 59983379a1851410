// The staff's first screen: who's coming, and what's closed.
import locale
import ../../src/account { Me }
import ../../src/schedule { Overview }
import ./quarantines_screen { QuarantineCards, QuarantineLink }
import ./visit_cards { VisitCards }

const most_later_visits = 6

pub view FarmHome(me: Me) {
  live loaded = Server.schedule.overview()

  <header>
    <hgroup><h1>"Today at the farm"</h1><p>{locale.date(me.today, :full)}</p></hgroup>
    if me.may.has(:quarantine) and (@loaded?.pond_count else 0) > 0 { <QuarantineLink/> }
  </header>
  match @loaded {
    none => <div class="skeleton" style.height="12rem"></div>
    some(overview) if overview.pond_count == 0 => <FirstSteps/>
    some(overview) => <Sections me={me} overview={overview}/>
  }
}

view FirstSteps() {
  <div class="empty">
    <p>"Dealers can plan visits once the keeper has added some ponds and ranked them."</p>
    <a class="button primary" href="/ponds">"Go to the ponds"</a>
  </div>
}

view Sections(me: Me, overview: Overview) {
  live todays = overview.upcoming.filter(pass => pass.day == me.today)
  live later = overview.upcoming.filter(pass => pass.day > me.today)

  <dl class="stats">
    <div><dt>"Visits today"</dt><dd>"{@todays.size}"</dd></div>
    <div><dt>"Visits after today"</dt><dd>"{@later.size}"</dd></div>
    <div>
      <dt>"Routes trimmed"</dt>
      <dd>"{overview.upcoming.count(pass => not pass.left_out.is_empty())}"</dd>
    </div>
    <div><dt>"Ponds open"</dt><dd>"{overview.open_count} of {overview.pond_count}"</dd></div>
  </dl>
  if not overview.in_force.is_empty() {
    <section><h2>"In quarantine"</h2><QuarantineCards in_force={overview.in_force}/></section>
  }
  <section class="today">
    <h2>"At the gate today"</h2>
    if @todays.is_empty() { <p class="muted">"No dealer is expected today."</p> }
    <VisitCards passes={@todays} shows_dealer/>
  </section>
  <section class="later">
    <h2>"Coming up"</h2>
    if @later.is_empty() { <p class="muted">"No later visit has been requested."</p> }
    <VisitCards passes={@later[..min(most_later_visits, @later.size)]} shows_dealer/>
    if @later.size > most_later_visits { <a href="/visits">"See every visit"</a> }
  </section>
}
