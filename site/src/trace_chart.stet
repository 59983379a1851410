// Draws a trace with a lane for each pond. A lane is dotted except while the pond was exposed. An
// arrow comes to it from the pond that the fish left, and a ring marks a release. Time runs to the
// right, but isn't to scale.
import locale
import time { Date }
import ../../src/traces { Contact }

const lane_height = 52

// In pixels, so that the dates of a pond's exposures don't run together. The chart scrolls instead.
const least_column_width = 28

// A column of the chart, where an exposure begins or ends. `legs` counts the moves that led to it.
// They sort so that fish leave a pond while it's exposed, even if all that happens on one day.
data Mark { day: Date, is_start: Bool, legs: Int, lane: Int }

Mark is Ordered

// An exposure, with its ends as percentages of the width, and the lane that its fish came from.
data Bar { lane: Int, from: Date, start: Int, until: Date?, end: Int, from_lane: Int? }

pub view TraceChart(contacts: [Contact]) {
  live marks = marks_of(contacts)
  live bars = bars_of(contacts, @marks)
  live least_width = if @bars.size > contacts.size { @marks.size * least_column_width } else { 0 }

  // The list that follows says the same in words.
  <figure class="card" aria-hidden="true">
    <div class="names">
      for contact in contacts {
        <span style.line-height="{lane_height}px">{contact.name}</span>
      }
    </div>
    <svg width="100%" height={contacts.size * lane_height} style.min-width="{@least_width}px">
      for lane, contact in contacts {
        <Lane
          bars={@bars.filter(it => it.lane == lane)}
          lane={lane}
          is_source={contact.standing is none}
        />
      }
      for i, bar in @bars key i {
        from_lane = bar.from_lane else continue
        <Arrow from_lane={from_lane} to_lane={bar.lane} percent={bar.start}/>
      }
    </svg>
  </figure>
}

fn marks_of(contacts: [Contact]) -> List<Mark> {
  var marks = List<Mark>()
  for lane, contact in contacts {
    for exposure in contact.exposures {
      (period, legs) = (exposure.period, exposure.via.size)
      marks.push(Mark { day: period.from, is_start: true, legs, lane })
      if period.until is some(day) { marks.push(Mark { day, is_start: false, legs, lane }) }
    }
  }

  marks.sorted()
}

fn bars_of(contacts: [Contact], marks: [Mark]) -> List<Bar> {
  var bars = List<Bar>()
  for lane, contact in contacts {
    for exposure in contact.exposures {
      (period, legs) = (exposure.period, exposure.via.size)
      bars.push(Bar {
        lane,
        from: period.from,
        start: across(marks, Mark { day: period.from, is_start: true, legs, lane }),
        until: period.until,
        end: period.until.map(day => across(marks, Mark { day, is_start: false, legs, lane }))
          else 99,
        from_lane: contacts.find_where(other => exposure.via.last()?.from == other.name),
      })
    }
  }

  bars
}

view Lane(bars: [Bar], lane: Int, is_source: Bool) {
  live y = middle(lane)

  <g class="lane" class.source={is_source}>
    for i, bar in bars key i {
      <line
        class="clear"
        x1="{if i == 0 { 0 } else { bars[i - 1].end }}%"
        x2="{bar.start}%"
        y1={@y}
        y2={@y}
      />
      <line class="exposed" x1="{bar.start}%" x2="{bar.end}%" y1={@y} y2={@y}/>
    }
    if bars.last() is some(last) and last.until is not none {
      <line class="clear" x1="{last.end}%" x2="99%" y1={@y} y2={@y}/>
    }
    for i, bar in bars key i {
      <circle cx="{bar.start}%" cy={@y} r="7"/>
      <text x="{bar.start}%" dx="-12" y={@y - 8}>{locale.date(bar.from, :month_and_day)}</text>
      until = bar.until else continue
      <circle class="ring" cx="{bar.end}%" cy={@y} r="6"/>
      <text x="{bar.end}%" dx="8" y={@y + 22}>
        <tspan class="wide-only">"until "</tspan>{locale.date(until, :month_and_day)}
      </text>
    }
  </g>
}

view Arrow(from_lane: Int, to_lane: Int, percent: Int) {
  live down = if to_lane > from_lane { 1 } else { -1 }

  <svg class="arrow" x="{percent}%">
    <circle cy={middle(from_lane)} r="4"/>
    <line y1={middle(from_lane)} y2={middle(to_lane) - 14 * @down}/>
    <path d="M-5 {middle(to_lane) - 18 * @down} h10 l-5 {10 * @down}Z"/>
  </svg>
}

fn middle(lane: Int) -> Int { lane * lane_height + lane_height / 2 }

// How far along the lanes a mark is. That leaves room for the first one's date.
fn across(marks: [Mark], mark: Mark) -> Int {
  24 + marks.partition_point(it => it < mark) * 66 / max(1, marks.size - 1)
}
