// Takes a trip, or the sample's, out of a survey, and settles the riders that it handed over and
// the recounts that it answered.
part of survey

// The same counts, pins, certainties and given numbers.
spec fn keeps_counts(was: Trip, now: Trip) -> Bool {
  changes_only(was, now, [:ends, :status, :answers])
}

// An end changes only if it could have met the removed trip, or its own trip left at the same time.
spec fn keeps_far_ends(was: Trip, now: Trip, removed: TripId) -> Bool {
  is_at_once(was.id, removed)
    or ((now.sheet.starting == was.sheet.starting or follows_on_bus(removed, was.id))
      and (now.sheet.carried == was.sheet.carried or follows_on_bus(was.id, removed)))
}

// Two trips that the removed one came between take the later one's own start, if it has one.
spec fn Survey.joins_rightly(self, at: Int, removed: TripId) -> Bool {
  if not (0 < at < @trips.size) { return true }
  (first, next) = (@trips[at - 1], @trips[at])
  if follows_on_bus(first.id, next.id) and first.id.departs < removed.departs < next.id.departs {
    next.sheet.starting == (next.own_start() else first.given().carried)
  }
}

spec fn has_due_status(before: Survey, was: Trip, now: Trip, removed: TripId) -> Bool {
  is_owed = loses_last_answer(was, removed) or before.loses_last_guess(was, removed)
  if is_owed { now.status is :recount } else { is_reopened_if_changed(was, now) }
}

pub fn Survey.remove(edit self, at: Size) {
  spec removed = old @trips[at].id

  // Just that trip goes, and the rest keep their pins and what the surveyor wrote down.
  claim every id: TripId { @has(id) == ((old self).has(id) and id != removed) }
  claim @trips.size == old @trips.size - 1
  claim every place, now in @trips {
    was = (old @trips)[if place < at { place } else { place + 1 }]
    keeps_counts(was, now)
      and keeps_far_ends(was, now, removed)
      and has_due_status(old self, was, now, removed)
      and keeps_other_answers(was, now, removed)
  }

  // A trip that showed its own starting riders still does, whatever it's linked to now.
  claim every place, now in @trips {
    was = (old @trips)[if place < at { place } else { place + 1 }]
    if was.own_start() == was.sheet.starting { now.sheet.starting == was.sheet.starting }
  }

  // The type's own claims settle the ends that aren't linked.
  claim @joins_rightly(at, removed)

  // An order from an older save isn't left answered by nothing.
  claim @keeps_guesses(old self)

  id = copy @trips[at].id

  // The guess goes first, since it leaves out the trips that are recounted now.
  @owe_untracked_orders(id)
  @withdraw_answer(id)
  @take_out(at)

  prove every place, was in old @trips {
    if place != at {
      now = @trips[if place < at { place } else { place - 1 }]
      now.id == was.id and (was.status is :recounted or now.status is not :recounted)
    }
  }
}

pub fn Survey.remove_sample(edit self) {
  // Her own trips stay, with their pins and what the surveyor wrote down, and no others do.
  claim every was in old @trips {
    was.is_sample or any now in @trips { keeps_counts(was, now) }
  }

  claim every now in @trips { not now.is_sample and (old self).has(now.id) }

  while @trips.find_where(trip => trip.is_sample) is some(at) {
    invariant every was in old @trips {
      was.is_sample or any now in @trips { keeps_counts(was, now) }
    }

    @remove(at)
  }
}

pub fn Survey.without_sample(take self) -> Survey {
  @remove_sample()
  self
}

fn Survey.take_out(edit self, at: Size) {
  spec removed = old @trips[at].id
  claim @trips.size == old @trips.size - 1
  claim every place, now in @trips {
    was = (old @trips)[if place < at { place } else { place + 1 }]
    changes_only(was, now, [:ends, :status])
      and keeps_far_ends(was, now, removed)
      and (if was.own_start() == was.sheet.starting { now.sheet.starting == was.sheet.starting })
      and is_reopened_if_changed(was, now)
  }

  claim @joins_rightly(at, removed)

  id = @trips.remove(at).id
  is_joining = 0 < at < @trips.size and is_between(@trips[at - 1].id, id, @trips[at].id)
  if is_joining or not is_settled(@trips, at) { settle(edit @trips, at) }

  // A trip that left at the same time may have had this one's riders at its far end too.
  if at > 0 and not is_settled(@trips, at - 1) { settle(edit @trips, at - 1) }
  if at < @trips.size and not is_settled(@trips, at + 1) { settle(edit @trips, at + 1) }
}

// Whether the ends on either side of the gap before `at` have numbers that they may keep.
fn is_settled(trips: [Trip], at: Size) -> Bool {
  if leaves_with_previous(trips, at) { return true }
  has_own_carry = at == 0 or trips[at - 1].sheet.carried == trips[at - 1].given().carried
  has_own_start = at == trips.size or trips[at].sheet.starting == trips[at].given().starting
  if not are_linked(trips, at) { return has_own_carry and has_own_start }
  is_beside_double = leaves_with_previous(trips, at - 1) or leaves_with_previous(trips, at + 1)
  trips[at - 1].sheet.carried == trips[at].sheet.starting
    and (has_own_carry or has_own_start or is_beside_double)
}

// Each end is set just once, since an accepted trip is reopened by any change.
fn settle(edit trips: List<Trip>, at: Size) {
  var carried: Riders = if at > 0 { trips[at - 1].given().carried } else { 0 }
  var starting: Riders = if at < trips.size { trips[at].given().starting } else { 0 }
  if are_linked(trips, at) {
    starting = trips[at].own_start() else carried
    carried = starting
  }

  if at > 0 {
    trips[at - 1].set_ends(trips[at - 1].sheet.starting, carried)
  }

  if at < trips.size { trips[at].set_ends(starting, trips[at].sheet.carried) }
}

fn are_linked(trips: [Trip], at: Size) -> Bool {
  0 < at < trips.size and trips[at - 1].id.runs_into(trips[at].id)
}
