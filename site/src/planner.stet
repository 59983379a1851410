// Where a dealer chooses a day and ponds, and sees their route take shape.
import editing { Draft }
import locale
import time { Date }
import ../../src/tour { TourPond }
import ../../src/visits { Request }
import ./layout { Field }
import ./pond_picture { PondPicture }
import ./route_list { RouteList }

// `children` are the form's buttons. The route here is only a preview, and the server plans the
// real one.
pub view Planner(edit request: Draft<Request>, tour: [TourPond], today: Date, children: view()) {
  live day = @request.day.value() else today
  live wanted = @request.wanted.value() else []
  live chosen = tour.filter(pond => @wanted.has(pond.stop.id))
  live route = @chosen.filter(pond => not is_closed(pond, @day)).map(pond => pond.stop)
  live left_out = @chosen.filter(pond => is_closed(pond, @day)).map(pond => pond.stop.name)

  <div class="planner">
    <div class="stack">
      <div class="day">
        <Field label="Day of your visit" type="date" value={edit @request.day} required/>
      </div>
      <fieldset name="wanted">
        <legend>"Ponds that you'd like to see"</legend>
        <div class="choices">
          for pond in tour key pond.stop.id {
            <label class="choice" class.closed={is_closed(pond, @day)}>
              <input
                type="checkbox"
                aria-label={pond.stop.name}
                value={pond.stop.id}
                checked={edit @request.wanted}
              />
              <PondChoice pond={pond} day={@day}/>
            </label>
          }
        </div>
      </fieldset>
      <Field label="Note for the farm (optional)" value={edit @request.note} autocomplete="off"/>
    </div>
    <aside class="card stack">
      <h2>"Your route"</h2>
      if @route.is_empty() {
        <p class="muted">"Choose some ponds, and we'll put them in the safest order."</p>
      }
      <RouteList route={@route}/>
      <LeftOut names={@left_out} is_today={@day == today}/>
      if @request.day.value() == today {
        <p class="muted">"That's today in Japan, so you won't be able to change this afterward."</p>
      }
      <div class="row">children()</div>
    </aside>
  </div>
}

view PondChoice(pond: TourPond, day: Date) {
  <PondPicture variety={pond.stop.variety}/>
  <span class="words">
    <strong>{pond.stop.name}</strong>
    <small>{pond.stop.variety.label}</small>
    <small>{pond.stop.about}</small>
    if is_closed(pond, day) { <span class="badge warning">"Closed that day"</span> }
  </span>
}

pub view LeftOut(names: [Text], is_today: Bool) {
  if names.is_empty() { return }
  <p class="alert warning left-out">
    if is_today {
      "Left out: {locale.list(names)}. A route gains no ponds on its own day."
    } else {
      "Left out while closed: {locale.list(names)}. Any that reopens in time will join the route."
    }
  </p>
}

fn is_closed(pond: TourPond, day: Date) -> Bool { pond.closed_from is some(first) and first <= day }
