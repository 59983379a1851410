// One visit's pass, to show at the gate or to print.
import icons { Icon }
import locale
import ../../src/account
import ../../src/passes { Pass }
import ./cancel_button { CancelButton }
import ./layout { Shell }
import ./planner { LeftOut }
import ./route_list { RouteList }

view PassScreen(id: Text) at "/visits/{id}" in Shell {
  live me = await Server.account.me()
  live pass = await Server.passes.one(id)

  <title>"Visit on {locale.date(@pass.day)}"</title>
  <div class="sheet">
    <div class="pass" class.void={@pass.is_past or @pass.status is not :booked}>
      <header>
        <div>
          <p class="eyebrow">"Pond visit pass"</p>
          <h1>{locale.date(@pass.day, :full)}</h1>
          <p class="dealer">{@pass.dealer}</p>
        </div>
        <span class="seal" aria-hidden="true"><Icon name={icons.fish}/></span>
      </header>
      <div class="stack body">
        match @pass.status {
          :booked => <Itinerary pass={@pass} is_today={@pass.day == @me.today}/>
          :canceled_by_dealer => <p class="alert">"{@pass.dealer} canceled this visit."</p>
          :canceled_by_farm(why) => <p class="alert danger">
            "The farm canceled this visit. {why}"
          </p>
        }
      </div>
    </div>
    <div class="row actions">
      if @pass.status is :booked {
        <button on.click={Window.print()}><Icon name={icons.printer}/>"Print"</button>
      }
      if @pass.may_change {
        <a class="button" href="/visits/{id}/change">"Change day or ponds"</a>
      }
      if @pass.may_cancel {
        <CancelButton pass={@pass} asks_why={@me.may.has(:cancel_any_visit)}/>
      }
    </div>
  </div>
}

view Itinerary(pass: Pass, is_today: Bool) {
  if pass.is_past {
    <p class="alert">"This visit is over."</p>
  } else if pass.route.is_empty() and is_today {
    <p class="alert danger">"No pond is left on today's route."</p>
  } else if pass.route.is_empty() {
    <p class="alert danger">"Every pond on this visit is closed for now."</p>
  }
  <RouteList route={pass.route} has_details/>
  if not pass.is_past {
    <LeftOut names={pass.left_out} is_today={is_today}/>
    <p class="muted">
      "The route can change, so look again when you arrive. Then walk it in order, and never go back up the list."
    </p>
  }
  if not pass.note.is_blank() { <p class="note">"Note: {pass.note}"</p> }
}
