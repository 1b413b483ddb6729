// The question that's asked before one trip is removed.
import widgets/dialog
import ../desk
import ../rules/survey { Survey }
import ../rules/trip { TripId }
import ./labels { date_and_bus, full_name, removal_fates }

pub action ask_to_remove(id: TripId) {
  skip if running

  loop {
    effects = side_effects(desk.survey, id)
    is_sure = await dialog.confirm(
      "Remove the {full_name(id)}?",
      detail: ([describe(id)] + effects).join(" "),
      accept: "Remove",
      is_destructive: true,
    )
    if not is_sure { return }

    // She's asked again if another tab has meanwhile given it an effect that she wasn't told of.
    if side_effects(desk.survey, id).all(effect => effects.has(effect)) {
      return desk.remove_trip(id)
    }
  }
}

// A blank date or bus is spelled out, since it may be all that tells two copies apart.
fn describe(id: TripId) -> Text {
  date = if id.date.is_empty() { "It has no date" } else { "It's dated {id.date}" }
  bus = if id.bus.is_empty() { "has no bus" } else { "is on bus {id.bus}" }
  "{date}, and {bus}. Its counts, pins and decisions go too."
}

// A sentence for each other trip that the removal would change.
fn side_effects(before: Survey, id: TripId) -> List<Text> {
  at = before.find(id) else return []
  var after = copy before, sentences = List<Text>()
  after.remove(at)
  for place, now in after.trips {
    fates = removal_fates(before.trips[if place < at { place } else { place + 1 }], now)
    if fates.is_empty() { continue }
    details = if now.id.date == id.date and now.id.bus == id.bus {
      ""
    } else {
      date_and_bus(now.id)
    }

    name = if details.is_empty() { full_name(now.id) } else { "{full_name(now.id)} ({details})" }
    sentences.push("The {name} will {fates.join(", and ")}.")
  }

  sentences
}
