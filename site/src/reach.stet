// How far a quarantine reaches, whether it's in force or only being considered.
import locale
import ../../src/traces { Contact, Reach }
import ./pond_picture { PondPicture }
import ./trace_chart { TraceChart }

pub view ReachSections(reach: Reach) {
  <section>
    <h2>"Where the fish went"</h2>
    if reach.contacts.size > 1 { <TraceChart contacts={reach.contacts}/> }
    <ul class="list">
      for contact in reach.contacts { <ContactRow contact={contact}/> }
    </ul>
  </section>
  if not reach.near_misses.is_empty() {
    <section>
      <hgroup>
        <h2>"Left in time"</h2>
        <p>
          "These fish left shortly before their pond was exposed, so they close nothing. If the illness could be older, choose an earlier day."
        </p>
      </hgroup>
      <ul class="list near-misses">
        for i, move in reach.near_misses key i {
          <li>"From {move.from} to {move.to} on {locale.date(move.day, :month_and_day)}"</li>
        }
      </ul>
    </section>
  }
}

view ContactRow(contact: Contact) {
  <li>
    <PondPicture variety={contact.variety}/>
    <div class="contact">
      <strong>{contact.name}</strong>
      <small>{journey(contact)}</small>
    </div>
    if not contact.also_from.is_empty() {
      <span class="badge warning">"Also closed by {locale.list(contact.also_from)}"</span>
    }
  </li>
}

fn journey(contact: Contact) -> Text {
  first = contact.via.first() else return "Quarantined from {locale.date(contact.day)}"
  legs = contact.via.map(move => "{move.to} on {locale.date(move.day, :month_and_day)}")
  "From {first.from} to {legs.join(", then ")}"
}
