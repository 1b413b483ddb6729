// The trip that's open, with its chart and the ways to decide it.
import ../desk
import ../rules/repair { repair }
import ../rules/sheet { Flow }
import ../rules/trip { Trip }
import ./labels { RouteSign, date_and_bus, title }
import ./load_chart { LoadChart }

pub view TripPanel(trip: Trip) {
  live repaired: List<Flow>? = match trip.status {
    :waiting => repair(trip.sheet)
    :accepted(flows) => flows
    :recount | :recounted => none
  }

  <article class="panel trip" aria-labelledby="trip-title">
    <header>
      <RouteSign route={trip.id.route}/>
      <hgroup>
        <h2 id="trip-title">{title(trip.id)}</h2>
        <p>{date_and_bus(trip.id)}</p>
      </hgroup>
    </header>
    <LoadChart sheet={trip.sheet} repaired={@repaired}></LoadChart>
  </article>
}
