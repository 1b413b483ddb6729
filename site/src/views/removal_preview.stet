// What removing one trip, or the sample, will do to the trips that are left.
import ../rules/survey { Survey }
import ../rules/trip { Trip, TripId }
import ../trip_names { date_and_bus, time_direction_and_route }
import ./sentences { Sentence, warning }

// `fate` says all that will happen to the trip, and follows "will".
data Change { id: TripId, fate: Text }

// A sentence for each other trip that would change. Its date and bus are given only if they aren't
// the removed trip's.
pub fn preview_removal(before: Survey, removed: TripId) -> List<Text> {
  at = before.find(removed) else return []
  var after = copy before
  after.remove(at)
  find_changes(before, after).map(change => {
    is_same_bus = change.id.date == removed.date and change.id.bus == removed.bus
    details = if is_same_bus { "" } else { date_and_bus(change.id) }
    name = time_direction_and_route(change.id)
      + if details.is_empty() { "" } else { " ({details})" }
    "The {name} will {change.fate}."
  })
}

// A warning for each of her own trips that would change. `after` is the survey without the sample.
pub fn preview_sample_removal(before: Survey, after: Survey) -> List<Sentence> {
  find_changes(before, after).map(change => {
    name = "{time_direction_and_route(change.id)} ({date_and_bus(change.id)})"
    warning("Without the sample trips, your {name} will {change.fate}.")
  })
}

// `after` has some of the trips of `before`, in the same order.
fn find_changes(before: Survey, after: Survey) -> List<Change> {
  var changes = List<Change>(), at = 0
  for now in after.trips {
    while before.trips[at].id != now.id { at += 1 }
    fates = fates_of(before.trips[at], now)
    if not fates.is_empty() {
      changes.push(Change { id: now.id, fate: fates.join(", and ") })
    }

    at += 1
  }

  changes
}

fn fates_of(was: Trip, now: Trip) -> List<Text> {
  var fates = List<Text>()
  if now.sheet.starting != was.sheet.starting {
    fates.push("start with {now.sheet.starting} aboard instead of {was.sheet.starting}")
  }

  if now.sheet.carried != was.sheet.carried {
    fates.push("have {now.sheet.carried} staying on instead of {was.sheet.carried}")
  }

  if was.status is :accepted(_) and now.status is :waiting { fates.push("go back to the queue") }
  if was.status is :recounted and now.status is :recount { fates.push("be owed a recount again") }
  fates
}
