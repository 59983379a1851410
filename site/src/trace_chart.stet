// Draws a trace with a lane for each pond. A lane is dotted until the pond was exposed, and an
// arrow comes down to it from the pond that the fish left. Time runs to the right, but isn't to
// scale.
import locale
import ../../src/traces { Contact }

const lane_height = 52

pub view TraceChart(contacts: [Contact]) {
  // The list that follows says the same in words.
  <figure class="card" aria-hidden="true">
    <div class="names">
      for contact in contacts {
        <span style.line-height="{lane_height}px">{contact.name}</span>
      }
    </div>
    <svg width="100%" height={contacts.size * lane_height}>
      for lane, contact in contacts {
        <Lane contact={contact} lane={lane} percent={start(lane, contacts.size)}/>
      }
      for lane, contact in contacts {
        move = contact.exposures[0].via.last() else continue
        from_lane = contacts.find_where(other => other.name == move.from) else continue
        <Arrow from_lane={from_lane} to_lane={lane} percent={start(lane, contacts.size)}/>
      }
    </svg>
  </figure>
}

view Lane(contact: Contact, lane: Int, percent: Int) {
  live y = middle(lane)

  <g class="lane" class.source={contact.standing is none}>
    <line class="before" x1="0" x2="{percent}%" y1={@y} y2={@y}/>
    <line class="exposed" x1="{percent}%" x2="99%" y1={@y} y2={@y}/>
    <circle cx="{percent}%" cy={@y} r="7"/>
    <text x="{percent}%" dx="-12" y={@y - 8}>
      {locale.date(contact.exposures[0].period.from, :month_and_day)}
    </text>
  </g>
}

view Arrow(from_lane: Int, to_lane: Int, percent: Int) {
  <svg class="arrow" x="{percent}%">
    <circle cy={middle(from_lane)} r="4"/>
    <line y1={middle(from_lane)} y2={middle(to_lane) - 14}/>
    <path d="M-5 {middle(to_lane) - 18} h10 l-5 10Z"/>
  </svg>
}

fn middle(lane: Int) -> Int { lane * lane_height + lane_height / 2 }

// How far along a lane its pond was exposed. That leaves room for the first one's date.
fn start(lane: Int, lane_count: Int) -> Int { 24 + lane * 66 / max(1, lane_count - 1) }
