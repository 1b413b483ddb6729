// Orders for recounts. An order's answers are the trips that were added after it and could be its
// recount. Its trip is `recount` while it has none, and `recounted` while it has any.
part of survey

// The same route, direction and time, on a day that isn't known to be earlier.
spec fn may_stand_in(id: TripId, original: TripId) -> Bool {
  TripId { ..id, date: original.date, bus: original.bus } == original
    and match (time.Date.parse(id.date), time.Date.parse(original.date)) {
      (some(surveyed), some(ordered)) => surveyed >= ordered
      else => true
    }
}

spec fn takes_answers(trip: Trip) -> Bool {
  trip.status is :recount | :recounted and not is_untracked(trip)
}

spec fn answers_recount(id: TripId, trip: Trip) -> Bool {
  takes_answers(trip) and may_stand_in(id, trip.id)
}

// Each trip that answers an order is here, and could be that recount.
spec fn Survey.has_its_answers(self) -> Bool {
  every trip in @trips {
    every id in trip.answers { @has(id) and may_stand_in(id, trip.id) }
  }
}

// `added` is a new trip, which answers every order that it may.
fn Survey.answer_orders(edit self, added: TripId) {
  claim @trips.size == old @trips.size
  claim every at, was in old @trips {
    now = @trips[at]
    if answers_recount(added, was) {
      changes_only(was, now, [:status, :answers])
        and now.status is :recounted
        and now.answers == was.answers + [added]
    } else {
      now == was
    }
  }

  for at in 0..@trips.size { @trips[at].note_if_answer(added) }
}

// That's when its recount is owed again.
spec fn loses_last_answer(trip: Trip, removed: TripId) -> Bool {
  trip.answers.has(removed) and trip.answers.all(id => id == removed)
}

spec fn keeps_other_answers(was: Trip, now: Trip, removed: TripId) -> Bool {
  every id: TripId {
    now.answers.has(id) == (was.answers.has(id) and id != removed)
  }
}

fn Survey.withdraw_answer(edit self, removed: TripId) {
  claim @trips.size == old @trips.size
  claim every at, was in old @trips {
    now = @trips[at]
    changes_only(was, now, [:status, :answers])
      and keeps_other_answers(was, now, removed)
      and now.status == if loses_last_answer(was, removed) { :recount } else { was.status }
  }

  for at in 0..@trips.size {
    if @trips[at].answers.has(removed) { @trips[at].lose_answer(removed) }
  }
}
