// The ways that a trip is put into words. Each is named for its parts, in their order.
import ./rules/trip { TripId }

// 07:00 Out
pub fn time_and_direction(id: TripId) -> Text { "{id.time()} {id.direction}".trim() }

// 07:00 on route 5
pub fn time_and_route(id: TripId) -> Text { "{id.time()} on route {id.route}" }

// 07:00 Out on route 5
pub fn time_direction_and_route(id: TripId) -> Text {
  "{time_and_direction(id)} on route {id.route}"
}

// Route 5's 07:00 Out
pub fn route_time_and_direction(id: TripId) -> Text {
  "Route {id.route}'s {time_and_direction(id)}"
}

// 2027-01-05 · Bus B1
pub fn date_and_bus(id: TripId) -> Text {
  bus = if id.bus.is_empty() { "" } else { "Bus {id.bus}" }
  [id.date, bus].filter(part => not part.is_empty()).join(" · ")
}
