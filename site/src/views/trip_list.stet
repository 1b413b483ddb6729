// The queue down the side of the page.
import ../desk
import ../rules/queue { Tray, find_fault }
import ../rules/trip { Correction, Trip }
import ../trip_names { date_and_bus, time_and_direction }
import ./labels { RouteSign }

pub view TripList() {
  task keep_open_trip_in_view {
    restart on desk.current

    if desk.current is some(at) { Window.reveal_row("trips", "{at}") }
  }

  <nav class="trip-list" aria-label="Trips">
    <div class="trays">
      for tray in Tray.all {
        <button class="plain" aria-pressed={tray == desk.tray} on.click={desk.show_tray(tray)}>
          <b>"{tray.places(desk.survey).size}"</b>
          " {tray.label}"
        </button>
      }
    </div>
    <ul id="trips">
      for at in desk.listed row_height 60 {
        trip = desk.survey.trips[at]
        <li>
          <button class="plain trip-row" aria-current={at == desk.current} on.click={desk.open(at)}>
            <RouteSign route={trip.id.route}/>
            <strong>{time_and_direction(trip.id)}</strong>
            <StatusBadge trip={trip}/>
            <small class="muted">{date_and_bus(trip.id)}</small>
          </button>
        </li>
      }
    </ul>
    if desk.has_sample {
      made_up = desk.survey.sample_size()
      <p class="sample muted">
        if made_up == desk.survey.trips.size {
          "These are sample trips, until you paste your own."
        } else {
          "Beside your own are the sample trips ({made_up} left). Any paste can remove them."
        }
      </p>
    }
  </nav>
}

view StatusBadge(trip: Trip) {
  match trip.status {
    :waiting => match find_fault(trip.sheet) {
      some(:extra_on(riders)) => <span class="badge warning">"{riders} extra on"</span>
      some(:extra_off(riders)) => <span class="badge danger">"{riders} extra off"</span>
      some(:below_zero(_)) => <span class="badge danger">"Below zero"</span>
      none => <span class="badge success">"Balances"</span>
    }
    :accepted(flows) => match Correction.of(trip.sheet, flows).changed {
      0 => <span class="badge success">"As counted"</span>
      changed => <span class="badge primary">"Repaired by {changed}"</span>
    }
    :recount => <span class="badge warning">"Ordered"</span>
    :recounted => <span class="badge">"Recounted"</span>
  }
}
