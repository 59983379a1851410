// How far a quarantine reaches, whether it's in force or only being considered.
import locale
import time { Date }
import ../../src/boots { Visitor }
import ../../src/traces { Contact, Reach }
import ../../src/tracing { Exposure, Move }
import ./pond_picture { PondPicture }
import ./trace_chart { TraceChart }

// `footer` draws whatever goes at the foot of a pond's row.
pub view ReachSections(reach: Reach, footer: view(Contact) = view(_) {}) {
  <section>
    <h2>"Where the fish went"</h2>
    if reach.contacts.size > 1 { <TraceChart contacts={reach.contacts}/> }
    <ul class="list">
      for contact in reach.contacts { <ContactRow contact={contact}>footer(contact)</ContactRow> }
    </ul>
    if reach.contacts.size == 1 {
      <p class="muted">"No move of fish out of this pond has been recorded from that day on."</p>
    }
  </section>
  <div class="columns">
    <section class="trimmed">
      <hgroup><h2>"Routes trimmed"</h2><p>"Upcoming visits that asked for these ponds."</p></hgroup>
      <VisitorList visitors={reach.trimmed} empty="No upcoming visit is affected.">
        view detail(visitor) { "Loses {locale.list(visitor.exposed)}." }
      </VisitorList>
    </section>
    <section class="visitors">
      <hgroup>
        <h2>"Boots"</h2><p>"Dealers who may have been at a pond while it was exposed."</p>
      </hgroup>
      <VisitorList visitors={reach.visitors} empty="No dealer has been there since.">
        view detail(visitor) { "{footsteps(visitor)}" }
      </VisitorList>
    </section>
  </div>
  if not reach.near_misses.is_empty() { <NearMisses moves={reach.near_misses}/> }
}

view ContactRow(contact: Contact, children: view()) {
  <li>
    <PondPicture variety={contact.variety}/>
    <div class="contact">
      <strong>{contact.name}</strong>
      for i, exposure in contact.exposures key i { <small>{journey(exposure)}</small> }
      if not contact.also_from.is_empty() {
        <span class="also warning">
          if contact.standing is some(:released) { "Still" } else { "Also" }
          " closed by {locale.list(contact.also_from)}"
        </span>
      }
      if contact.own_begins is some(day) {
        <div class="also warning">{own_quarantine(contact, day)}</div>
      }
      children()
    </div>
  </li>
}

fn own_quarantine(contact: Contact, begins: Date) -> Text {
  day = locale.date(begins, :month_and_day)
  if contact.standing is some(:released) and contact.also_from.is_empty() {
    "Closes on {day}, when its own quarantine begins"
  } else {
    "Its own quarantine begins on {day}"
  }
}

fn journey(exposure: Exposure) -> Text {
  first = exposure.via.first() else return "Quarantined from {locale.date(exposure.period.from)}"
  legs = exposure.via.map(move => "{move.to} on {locale.date(move.day, :month_and_day)}")
  arrival = "From {first.from} to {legs.join(", then ")}"
  end = exposure.period.until else return arrival
  "{arrival}, and released from {locale.date(end, :month_and_day)}"
}

view VisitorList(visitors: [Visitor], empty: Str, detail: view(Visitor)) {
  if visitors.is_empty() { <p class="empty">{empty}</p> }
  <ul class="list">
    for visitor in visitors {
      <li>
        <div>
          <a href="/visits/{visitor.visit_id}">
            "{visitor.dealer}, {locale.date(visitor.day, :month_and_day)}"
          </a>
          <small>detail(visitor)</small>
        </div>
      </li>
    }
  </ul>
}

fn footsteps(visitor: Visitor) -> Text {
  contact = "Their route had {locale.list(visitor.exposed)}"
  if visitor.went_on_to.is_empty() { return "{contact}." }
  "{contact}, and went on to {locale.list(visitor.went_on_to)}."
}

view NearMisses(moves: [Move]) {
  <section>
    <hgroup>
      <h2>"Left in time"</h2>
      <p>
        "These fish left shortly before their pond was exposed, so they aren't traced. An earlier first day may change that."
      </p>
    </hgroup>
    <ul class="list near-misses">
      for i, move in moves key i {
        <li>"From {move.from} to {move.to} on {locale.date(move.day, :month_and_day)}"</li>
      }
    </ul>
  </section>
}
