// How trips, routes and numbers are named wherever they appear.
import ../rules/trip { TripId }

// A true minus sign is as wide as a plus, where a hyphen is easy to miss.
pub fn number(n: Int) -> Text {
  if n < 0 { "−{-n}" } else { "{n}" }
}

pub fn title(id: TripId) -> Text { "{id.time()} {id.direction}".trim() }

pub fn full_name(id: TripId) -> Text { "{title(id)} on route {id.route}" }

pub fn date_and_bus(id: TripId) -> Text {
  bus = if id.bus.is_empty() { "" } else { "Bus {id.bus}" }
  [id.date, bus].filter(part => not part.is_empty()).join(" · ")
}

// A route's color comes from its name, so it stays the same as other routes come and go.
pub view RouteSign(route: Str) {
  <span class="route-sign route-{route.bytes.sum(byte => Int(byte)) % 6}">
    <span class="sr-only">"Route "</span>
    {route}
  </span>
}
