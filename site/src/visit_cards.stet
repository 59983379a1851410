// Visits at a glance, each with its route on one line.
import locale
import ../../src/passes { Pass }
import ./pond_picture { PondPicture }

pub view VisitCards(passes: [Pass], shows_dealer: Bool = false) {
  <div class="stack">
    for pass in passes { <VisitCard pass={pass} shows_dealer={shows_dealer}/> }
  </div>
}

view VisitCard(pass: Pass, shows_dealer: Bool) {
  live title = if shows_dealer { pass.dealer } else { locale.date(pass.day, :full) }

  <a class="card visit" href="/visits/{pass.id}">
    <span class="leaf">
      <small>{locale.date(pass.day, :short_month)}</small>
      <b>"{pass.day.day}"</b>
      <small>{locale.date(pass.day, :short_weekday)}</small>
    </span>
    <div class="words">
      <h3>{@title}</h3>
      <p class="stops">{route_line(pass)}</p>
      if not pass.is_past and not pass.left_out.is_empty() {
        <small class="warning">"Left out: {locale.list(pass.left_out)}"</small>
      }
    </div>
    <span class="pictures wide-only">
      for stop in pass.route[..min(5, pass.route.size)] { <PondPicture variety={stop.variety}/> }
    </span>
  </a>
}

pub fn route_line(pass: Pass) -> Text {
  if pass.status is :canceled_by_dealer { return "Canceled" }
  if pass.status is :canceled_by_farm(_) { return "Canceled by the farm" }
  if pass.route.is_empty() {
    "No open ponds"
  } else {
    pass.route.map(stop => stop.name).join(" → ")
  }
}
