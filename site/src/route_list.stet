// A route, as a path of numbered stops.
import ../../src/passes { Stop }
import ./pond_picture { PondPicture }

pub view RouteList(route: [Stop], has_details: Bool = false) {
  if route.is_empty() { return }
  <ol class="route" aria-label="Route">
    for stop in route {
      <li>
        <PondPicture variety={stop.variety}/>
        <div>
          <strong>{stop.name}</strong>
          if has_details {
            <small class="muted">
              {stop.variety.label}
              if not stop.about.is_blank() { " · {stop.about}" }
            </small>
          }
        </div>
      </li>
    }
  </ol>
}
