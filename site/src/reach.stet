// How far a quarantine reaches, whether it's in force or only being considered.
import locale
import ../../src/traces { Contact, Reach }
import ./pond_picture { PondPicture }

pub view ReachSections(reach: Reach) {
  <section>
    <h2>"Where the fish went"</h2>
    <ul class="list">
      for contact in reach.contacts { <ContactRow contact={contact}/> }
    </ul>
  </section>
}

view ContactRow(contact: Contact) {
  <li>
    <PondPicture variety={contact.variety}/>
    <div class="contact">
      <strong>{contact.name}</strong>
      <small>{journey(contact)}</small>
    </div>
    if not contact.also_from.is_empty() {
      <span class="badge warning">"Also closed by {locale.list(contact.also_from)}"</span>
    }
  </li>
}

fn journey(contact: Contact) -> Text {
  first = contact.via.first() else return "Quarantined from {locale.date(contact.day)}"
  legs = contact.via.map(move => "{move.to} on {locale.date(move.day, :month_and_day)}")
  "From {first.from} to {legs.join(", then ")}"
}
