// How routes and numbers are shown wherever they appear.

// A true minus sign is as wide as a plus, where a hyphen is easy to miss.
pub fn number(n: Int) -> Text {
  if n < 0 { "−{-n}" } else { "{n}" }
}

// A route's color comes from its name, so it stays the same as other routes come and go.
pub view RouteSign(route: Str) {
  <span class="route-sign route-{route.bytes.sum(byte => Int(byte)) % 6}">
    <span class="sr-only">"Route "</span>
    {route}
  </span>
}
