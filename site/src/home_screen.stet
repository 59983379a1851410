// The first screen, which has a dealer's visits, or the farm's day.
import ../../src/account
import ../../src/passes { Pass }
import ./farm_home { FarmHome }
import ./layout { Shell }
import ./visit_cards { VisitCards }

view Home() at "/" in Shell {
  live me = await Server.account.me()
  live passes = await Server.passes.mine()

  if @me.role is :dealer { <DealerHome passes={@passes}/> } else { <FarmHome me={@me}/> }
}

view DealerHome(passes: [Pass]) {
  live upcoming = passes.filter(pass => pass.status is :booked and not pass.is_past)
  live others = passes.filter(pass => pass.status is not :booked or pass.is_past).reversed()

  <header>
    <hgroup>
      <h1>"Your visits"</h1>
      <p>"Each pass shows your route as it stands now."</p>
    </hgroup>
    <a class="button primary" href="/plan">"Plan a visit"</a>
  </header>
  if @upcoming.is_empty() {
    <p class="empty">"You have no visits coming up."</p>
  } else {
    <div class="upcoming"><VisitCards passes={@upcoming}/></div>
  }
  if not @others.is_empty() {
    <section class="earlier">
      <h2>"Past and canceled"</h2>
      <VisitCards passes={@others}/>
    </section>
  }
}
