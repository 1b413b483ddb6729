// The question that's asked before one trip is removed.
import widgets/dialog
import ../desk
import ../rules/trip { TripId }
import ../trip_names { time_direction_and_route }
import ./removal_preview { preview_removal }

pub action ask_to_remove(id: TripId) {
  skip if running

  loop {
    effects = preview_removal(desk.survey, id)
    is_sure = await dialog.confirm(
      "Remove the {time_direction_and_route(id)}?",
      detail: ([describe(id)] + effects).join(" "),
      accept: "Remove",
      is_destructive: true,
    )
    if not is_sure { return }

    // She's asked again if another tab has meanwhile given it an effect that she wasn't told of.
    if preview_removal(desk.survey, id).all(effect => effects.has(effect)) {
      return desk.remove_trip(id)
    }
  }
}

// A blank date or bus is spelled out, since it may be all that tells two copies apart.
fn describe(id: TripId) -> Text {
  date = if id.date.is_empty() { "It has no date" } else { "It's dated {id.date}" }
  bus = if id.bus.is_empty() { "has no bus" } else { "is on bus {id.bus}" }
  "{date}, and {bus}. Its counts, pins and decisions go too."
}
