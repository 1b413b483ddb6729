// What's kept for surveys that were saved before the page kept track of an order's answers.
//
// Such a survey says that a trip was recounted, but not by which trip, so its order is `untracked`.
// It gains no answers, since one would pass as its only one. The page guesses instead that any trip
// that could be its recount is. Trips that are recounted themselves don't count, or two that shared
// a recount would owe none. Once the order is owed again, it's like any other.
part of survey

spec fn is_untracked(trip: Trip) -> Bool { trip.status is :recounted and trip.answers.is_empty() }

spec fn may_have_answered(other: Trip, ordered: TripId) -> Bool {
  other.status is not :recounted and may_stand_in(other.id, ordered)
}

// The removed trip could have been this one's recount, and no other may have been.
spec fn Survey.loses_last_guess(self, trip: Trip, removed: TripId) -> Bool {
  is_untracked(trip)
    and may_stand_in(removed, trip.id)
    and every other in @trips { other.id == removed or not may_have_answered(other, trip.id) }
}

// No untracked order still counts as answered once the last trip that may have answered it has
// gone.
spec fn Survey.keeps_guesses(self, before: Survey) -> Bool {
  every trip in @trips {
    had_guess = any other in before.trips { may_have_answered(other, trip.id) }
    if is_untracked(trip) and had_guess {
      any other in @trips { may_have_answered(other, trip.id) }
    }
  }
}

// `removed` is about to go.
fn Survey.owe_untracked_orders(edit self, removed: TripId) {
  claim @trips.size == old @trips.size
  claim every at, was in old @trips {
    now = @trips[at]
    changes_only(was, now, [:status])
      and now.status
        == if (old self).loses_last_guess(was, removed) { :recount } else { was.status }
  }

  if not @trips.any(trip => trip.has_untracked_order()) { return }
  others =
    @trips.filter(trip => trip.status is not :recounted and trip.id != removed).map(trip => trip.id)
  prove every trip in @trips {
    others.any(other => other.could_recount(trip.id))
      == any other in @trips { other.id != removed and may_have_answered(other, trip.id) }
  }

  for at in 0..@trips.size {
    edit trip = @trips[at]
    if not trip.has_untracked_order() or not removed.could_recount(trip.id) { continue }
    if not others.any(other => other.could_recount(trip.id)) { trip.owe_untracked_order() }
  }
}
