// The question that's asked before one trip is removed.
import widgets/dialog
import ../desk
import ../rules/trip { TripId }
import ./labels { title }

pub action ask_to_remove(id: TripId) {
  skip if running

  is_sure = await dialog.confirm(
    "Remove the {title(id)} on route {id.route}?",
    detail: describe(id),
    accept: "Remove",
    is_destructive: true,
  )
  if is_sure { desk.remove_trip(id) }
}

// A blank date or bus is spelled out, since it may be all that tells two copies apart.
fn describe(id: TripId) -> Text {
  date = if id.date.is_empty() { "It has no date" } else { "It's dated {id.date}" }
  bus = if id.bus.is_empty() { "has no bus" } else { "is on bus {id.bus}" }
  "{date}, and {bus}. Its counts, pins and decisions go too."
}
