// What each step of a paste promises the next. None of it is a rule: it only carries the proof of
// the claims on `Survey.add_all`, and can change whenever the steps do.
part of survey

// After `rename_all`.
spec fn Survey.has_renamed(self, before: Survey, listings: [Listing]) -> Bool {
  @trips.size == before.trips.size and every at, was in before.trips {
    now = @trips[at]
    takes_names = any listing in listings { listing.id == was.id and is_renamed(was, now, listing) }
    changes_only(was, now, [:stops])
      and if lists(listings, was.id) { takes_names } else { now == was }
  }
}

// What `enter_all` keeps true of the survey, once `so_far` of the listings are in. Each fact has
// its own `every`, since one for them all takes several times as long to prove.
spec fn Survey.has_taken(
  self,
  before: Survey,
  so_far: [Listing],
  listings: [Listing],
  added: [Listing],
) -> Bool {
  (every id: TripId { @has(id) == (before.has(id) or lists(so_far, id)) })
    and (every was in before.trips { lists(listings, was.id) or @keeps(was) })
    and (every was in before.trips {
      lists(listings, was.id) or @leaves_alone(before, was, listings)
    })
    and (every was in before.trips {
      lists(listings, was.id) or @notes_answers(before, was, so_far)
    })
    and (every was in before.trips { @remembers(was, listings) })
    and @fits_in(added)
    and if before.has_its_answers() { @has_its_answers() }
}

// The listings are all in, and in the queue.
spec fn Survey.has_queued(self, listings: [Listing]) -> Bool {
  every listing in listings {
    any trip in @trips { is_entered(listing, trip) and trip.status is :waiting }
  }
}

// The listings are all in. The first `sorted` are sorted out, and the rest may still be in the
// queue.
spec fn Survey.has_entered(self, listings: [Listing], sorted: Int) -> Bool {
  every number, listing in listings {
    any trip in @trips {
      is_entered(listing, trip)
        and (is_sorted_out(trip) or (number >= sorted and trip.status is :waiting))
    }
  }
}

// After `accept_if_balanced`.
spec fn Survey.has_sorted_out(self, before: Survey, id: TripId) -> Bool {
  @trips.size == before.trips.size and every at, was in before.trips {
    now = @trips[at]
    changes_only(was, now, [:status])
      and (was.id == id or now == was)
      and if was.id == id and (was.status is :waiting or is_sorted_out(was)) { is_sorted_out(now) }
  }
}

// After `put`.
spec fn Survey.has_put(self, before: Survey, listing: Listing, added: [Listing]) -> Bool {
  (every id: TripId { @has(id) == (before.has(id) or id == listing.id) })
    and (any trip in @trips { is_entered(listing, trip) and trip.status is :waiting })
    and every was in before.trips {
      is_spared = @keeps(was) and (@trips.has(was) or may_change(was, listing, added))
      @remembers(was, [listing]) and (was.id == listing.id or is_spared)
    }
}

// After `insert`, which put the listing at `place`.
spec fn Survey.has_inserted(
  self,
  before: Survey,
  place: Size,
  listing: Listing,
  added: [Listing],
) -> Bool {
  @trips.size == before.trips.size + 1
    and place < @trips.size
    and is_entered(listing, @trips[place])
    and @trips[place].status is :waiting
    and (every trip in @trips { trip.id == listing.id or before.has(trip.id) })
    and every at, was in before.trips {
      now = @trips[if at < place { at } else { at + 1 }]
      is_intact(was, now)
        and now.answers == was.answers
        and (if was.status is :recount { now.status is :recount })
        and (now == was or may_change(was, listing, added))
    }
}

spec fn may_change(trip: Trip, listing: Listing, added: [Listing]) -> Bool {
  bears_on(listing, trip) or any other in added { displaces(other.id, trip) }
}

// The answers that one more listing gives add to those that the listings before it gave.
proof fn notes_one_more(
  first: Survey,
  before: Survey,
  after: Survey,
  was: Trip,
  listings: [Listing],
  done: Int,
) {
  require 0 <= done < listings.size and was.id != listings[done].id
  require every id: TripId {
    before.has(id) == (first.has(id) or lists(listings[..done], id))
  }

  require before.notes_answers(first, was, listings[..done])
  require every trip in before.trips {
    trip.id == listings[done].id or after.notes_answers(before, trip, [listings[done]])
  }

  claim after.notes_answers(first, was, listings[..done + 1])
}
