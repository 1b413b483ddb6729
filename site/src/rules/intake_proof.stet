// What each step of a paste promises the next. None of it is a rule: it only carries the proof of
// the claims on `Survey.add_all`, and can change whenever the steps do.
part of survey

// After `rename_all`.
spec fn Survey.has_renamed(self, before: Survey, rides: [Ride]) -> Bool {
  @trips.size == before.trips.size and every at, was in before.trips {
    now = @trips[at]
    takes_names = any ride in rides { ride.id == was.id and is_renamed(was, now, ride) }
    changes_only(was, now, [:stops]) and if lists(rides, was.id) { takes_names } else { now == was }
  }
}

// What `enter_all` keeps true of the survey, once `so_far` of the rides are in.
spec fn Survey.has_taken(
  self,
  before: Survey,
  so_far: [Ride],
  rides: [Ride],
  added: [Ride],
) -> Bool {
  (every id: TripId { @has(id) == (before.has(id) or lists(so_far, id)) })
    and (every was in before.trips { lists(rides, was.id) or @keeps(was) })
    and (every was in before.trips { lists(rides, was.id) or @leaves_alone(before, was, rides) })
    and (every was in before.trips { lists(rides, was.id) or @notes_answers(before, was, so_far) })
    and (every was in before.trips { @remembers(was, rides) })
    and @fits_in(added)
    and if before.has_its_answers() { @has_its_answers() }
}

// The rides are all in, and in the queue.
spec fn Survey.has_queued(self, rides: [Ride]) -> Bool {
  every ride in rides {
    any trip in @trips { is_entered(ride, trip) and trip.status is :waiting }
  }
}

// The rides are all in. The first `sorted` are sorted out, and the rest may still be in the queue.
spec fn Survey.has_entered(self, rides: [Ride], sorted: Int) -> Bool {
  every number, ride in rides {
    any trip in @trips {
      is_entered(ride, trip)
        and (is_sorted_out(trip) or (number >= sorted and trip.status is :waiting))
    }
  }
}

// After `accept_if_balanced`.
spec fn Survey.has_sorted_out(self, before: Survey, id: TripId) -> Bool {
  @trips.size == before.trips.size and every at, was in before.trips {
    now = @trips[at]
    changes_only(was, now, [:status])
      and (was.id == id or now == was)
      and if was.id == id and (was.status is :waiting or is_sorted_out(was)) { is_sorted_out(now) }
  }
}

// After `put`.
spec fn Survey.has_put(self, before: Survey, ride: Ride, added: [Ride]) -> Bool {
  (every id: TripId { @has(id) == (before.has(id) or id == ride.id) })
    and (any trip in @trips { is_entered(ride, trip) and trip.status is :waiting })
    and every was in before.trips {
      is_spared = @keeps(was) and (@trips.has(was) or may_change(was, ride, added))
      @remembers(was, [ride]) and (was.id == ride.id or is_spared)
    }
}

// After `insert`, which put the ride at `place`.
spec fn Survey.has_inserted(self, before: Survey, place: Size, ride: Ride, added: [Ride]) -> Bool {
  @trips.size == before.trips.size + 1
    and place < @trips.size
    and is_entered(ride, @trips[place])
    and @trips[place].status is :waiting
    and (every trip in @trips { trip.id == ride.id or before.has(trip.id) })
    and every at, was in before.trips {
      now = @trips[if at < place { at } else { at + 1 }]
      is_intact(was, now)
        and now.answers == was.answers
        and (if was.status is :recount { now.status is :recount })
        and (now == was or may_change(was, ride, added))
    }
}

spec fn may_change(trip: Trip, ride: Ride, added: [Ride]) -> Bool {
  bears_on(ride, trip) or any other in added { displaces(other.id, trip) }
}

// The answers that one more ride gives add to those that the rides before it gave.
proof fn notes_one_more(
  first: Survey,
  before: Survey,
  after: Survey,
  was: Trip,
  rides: [Ride],
  done: Int,
) {
  require 0 <= done < rides.size and was.id != rides[done].id
  require every id: TripId {
    before.has(id) == (first.has(id) or lists(rides[..done], id))
  }

  require before.notes_answers(first, was, rides[..done])
  require every trip in before.trips {
    trip.id == rides[done].id or after.notes_answers(before, trip, [rides[done]])
  }

  claim after.notes_answers(first, was, rides[..done + 1])
}
