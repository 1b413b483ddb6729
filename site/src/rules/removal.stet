// Takes a trip, or the sample's, out of a survey, and settles the riders that it handed over and
// the recounts that it answered.
part of survey

// The same counts, pins, certainties and given numbers.
spec fn keeps_counts(was: Trip, now: Trip) -> Bool {
  changes_only(was, now, [:ends, :status, :answers])
}

spec fn is_at_once(one: TripId, other: TripId) -> Bool {
  one.bus != "" and (one.date, one.bus, one.departs) == (other.date, other.bus, other.departs)
}

// An end changes only if it could have met the removed trip, or its own trip left at the same time.
spec fn keeps_far_ends(was: Trip, now: Trip, removed: TripId) -> Bool {
  is_at_once(was.id, removed)
    or ((now.sheet.starting == was.sheet.starting or follows_on_bus(removed, was.id))
      and (now.sheet.carried == was.sheet.carried or follows_on_bus(was.id, removed)))
}

// Two trips that the removed one came between take the later one's own start, if it has one.
spec fn Survey.joins_rightly(self, at: Int, removed: TripId) -> Bool {
  if not (0 < at < @trips.size) { return true }
  (first, next) = (@trips[at - 1], @trips[at])
  if follows_on_bus(first.id, next.id) and first.id.departs < removed.departs < next.id.departs {
    next.sheet.starting == (next.own_start() else first.given().carried)
  }
}

spec fn Survey.has_recount_of(self, id: TripId) -> Bool {
  any trip in @trips { trip.status is not :recounted and may_stand_in(trip.id, id) }
}

// The removed trip was this one's only answer. If those weren't saved, it may have been the
// recount, and no other may.
spec fn Survey.loses_recount(self, was: Trip, removed: TripId) -> Bool {
  if not was.answers.is_empty() { return was.answers.all(id => id == removed) }
  may_stand_in(removed, was.id) and every trip in @trips {
    trip.id == removed or trip.status is :recounted or not may_stand_in(trip.id, was.id)
  }
}

spec fn keeps_other_answers(was: Trip, now: Trip, removed: TripId) -> Bool {
  every id: TripId {
    now.answers.has(id) == (was.answers.has(id) and id != removed)
  }
}

spec fn has_due_status(before: Survey, was: Trip, now: Trip, removed: TripId) -> Bool {
  is_owed = was.status is :recounted and before.loses_recount(was, removed)
  if is_owed { now.status is :recount } else { is_reopened_if_changed(was, now) }
}

pub fn Survey.remove(edit self, at: Size) {
  spec removed = old @trips[at].id

  // Just that trip goes, and the rest keep their pins and what the surveyor wrote down.
  claim every id: TripId { @has(id) == ((old self).has(id) and id != removed) }
  claim @trips.size == old @trips.size - 1
  claim every place, now in @trips {
    was = (old @trips)[if place < at { place } else { place + 1 }]
    keeps_counts(was, now)
      and keeps_far_ends(was, now, removed)
      and has_due_status(old self, was, now, removed)
      and keeps_other_answers(was, now, removed)
  }

  // Even a trip that was saved without its answers doesn't count as recounted once the last trip
  // that could be its recount has gone.
  claim every trip in @trips {
    is_untracked = trip.status is :recounted and trip.answers.is_empty()
    if is_untracked and (old self).has_recount_of(trip.id) { @has_recount_of(trip.id) }
  }

  // A trip that showed its own starting riders still does, whatever it's linked to now.
  claim every place, now in @trips {
    was = (old @trips)[if place < at { place } else { place + 1 }]
    if was.own_start() == was.sheet.starting { now.sheet.starting == was.sheet.starting }
  }

  // The type's own claims settle the ends that aren't linked.
  claim @joins_rightly(at, removed)

  id = @take_out(at)

  // A trip can only have lost its recount if that was the one taken out.
  spec rest = self
  prove every place, trip in old @trips {
    place == at
      or (trip.status is :recounted)
        == (rest.trips[if place < at { place } else { place - 1 }].status is :recounted)
  }

  prove every trip in rest.trips {
    if (old self).has_recount_of(trip.id) {
      rest.has_recount_of(trip.id) or may_stand_in(id, trip.id)
    }
  }

  @owe_recounts(id)
}

pub fn Survey.remove_sample(edit self) {
  // Her own trips stay, with their pins and what the surveyor wrote down, and no others do.
  claim every was in old @trips {
    was.is_sample or any now in @trips { keeps_counts(was, now) }
  }

  claim every now in @trips { not now.is_sample and (old self).has(now.id) }

  while @trips.find_where(trip => trip.is_sample) is some(at) {
    invariant every was in old @trips {
      was.is_sample or any now in @trips { keeps_counts(was, now) }
    }

    @remove(at)
  }
}

pub fn Survey.without_sample(take self) -> Survey {
  @remove_sample()
  self
}

fn Survey.take_out(edit self, at: Size) -> TripId {
  claim result == old @trips[at].id and @trips.size == old @trips.size - 1
  claim every place, now in @trips {
    was = (old @trips)[if place < at { place } else { place + 1 }]
    changes_only(was, now, [:ends, :status])
      and keeps_far_ends(was, now, result)
      and (if was.own_start() == was.sheet.starting { now.sheet.starting == was.sheet.starting })
      and is_reopened_if_changed(was, now)
  }

  claim @joins_rightly(at, result)

  id = @trips.remove(at).id
  is_joining = 0 < at < @trips.size and is_between(@trips[at - 1].id, id, @trips[at].id)
  if is_joining or not is_settled(@trips, at) { settle(edit @trips, at) }

  // A trip that left at the same time may have had this one's riders at its far end too.
  if at > 0 and not is_settled(@trips, at - 1) { settle(edit @trips, at - 1) }
  if at < @trips.size and not is_settled(@trips, at + 1) { settle(edit @trips, at + 1) }
  id
}

// `rest` is the survey without the removed trip.
spec fn owes_rightly(rest: Survey, was: Trip, now: Trip, removed: TripId) -> Bool {
  is_owed = was.status is :recounted
    and if was.answers.is_empty() {
      may_stand_in(removed, was.id) and not rest.has_recount_of(was.id)
    } else {
      was.answers.all(id => id == removed)
    }

  changes_only(was, now, [:status, :answers])
    and keeps_other_answers(was, now, removed)
    and if is_owed { now.status is :recount } else { now.status == was.status }
}

fn Survey.owe_recounts(edit self, removed: TripId) {
  claim @trips.size == old @trips.size
  claim every at, was in old @trips { owes_rightly(old self, was, @trips[at], removed) }

  // Where the answers weren't saved, any trip that could be one counts. Recounted trips don't, or
  // two that shared a recount would owe none.
  standing = @trips.filter(trip => trip.status is not :recounted).map(trip => trip.id)
  prove every trip in @trips {
    standing.any(other => other.could_recount(trip.id)) == @has_recount_of(trip.id)
  }

  for at in 0..@trips.size {
    invariant every place, was in old @trips {
      if place < at {
        owes_rightly(old self, was, @trips[place], removed)
      } else {
        @trips[place] == was
      }
    }

    edit trip = @trips[at]
    if trip.status is not :recounted { continue }
    is_answer = if trip.answers.is_empty() {
      removed.could_recount(trip.id) and not standing.any(other => other.could_recount(trip.id))
    } else {
      trip.answers.has(removed)
    }

    if is_answer { trip.lose_answer(removed) }
  }
}

// Whether the ends on either side of the gap before `at` have numbers that they may keep.
fn is_settled(trips: [Trip], at: Size) -> Bool {
  if leave_together(trips, at) { return true }
  has_own_carry = at == 0 or trips[at - 1].sheet.carried == trips[at - 1].given().carried
  has_own_start = at == trips.size or trips[at].sheet.starting == trips[at].given().starting
  if not are_linked(trips, at) { return has_own_carry and has_own_start }
  is_beside_double = leave_together(trips, at - 1) or leave_together(trips, at + 1)
  trips[at - 1].sheet.carried == trips[at].sheet.starting
    and (has_own_carry or has_own_start or is_beside_double)
}

// Each end is set just once, since an accepted trip is reopened by any change.
fn settle(edit trips: List<Trip>, at: Size) {
  var carried: Riders = if at > 0 { trips[at - 1].given().carried } else { 0 }
  var starting: Riders = if at < trips.size { trips[at].given().starting } else { 0 }
  if are_linked(trips, at) {
    starting = trips[at].own_start() else carried
    carried = starting
  }

  if at > 0 {
    trips[at - 1].set_ends(trips[at - 1].sheet.starting, carried)
  }

  if at < trips.size { trips[at].set_ends(starting, trips[at].sheet.carried) }
}

fn are_linked(trips: [Trip], at: Size) -> Bool {
  0 < at < trips.size and trips[at - 1].id.runs_into(trips[at].id)
}

// The trip at `at` and the one before it are on one bus at one time.
fn leave_together(trips: [Trip], at: Size) -> Bool {
  if not (0 < at < trips.size) { return false }
  (first, next) = (trips[at - 1].id, trips[at].id)
  not first.bus.is_empty()
    and first.bus == next.bus
    and first.date == next.date
    and first.departs == next.departs
}
