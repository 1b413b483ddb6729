// The words in which the claims on `Survey.add_all` state the rules of a paste.
part of survey

spec fn lists(listings: [Listing], id: TripId) -> Bool {
  any listing in listings { listing.id == id }
}

// No two listings give different counts for one trip.
pub spec fn are_distinct(listings: [Listing]) -> Bool {
  every one in listings {
    every other in listings { one.id != other.id or one == other }
  }
}

// The supervisor has vouched for these counts, and hasn't asked for new ones.
spec fn is_trusted(trip: Trip) -> Bool {
  is_pinned = any stop in trip.sheet.stops { stop.boardings.is_pinned or stop.exits.is_pinned }
  trip.status is :accepted(_) or (trip.status is :waiting and is_pinned)
}

// A repeat is unchanged, and other counts for a trusted trip are held back. Any other trip is
// replaced, unless just its stops' names differ.
spec fn is_due(survey: Survey, listing: Listing, outcome: Outcome) -> Bool {
  (outcome is :added) == (not survey.has(listing.id)) and every trip in survey.trips {
    if trip.id == listing.id {
      is_repeat = have_same_numbers_and_names(trip.sheet.stops, listing.stops)
      (outcome is :unchanged) == is_repeat
        and (outcome is :held) == (is_trusted(trip) and not is_repeat)
        and (outcome is :replaced)
          == (not is_trusted(trip)
            and not have_same_numbers_under_any_names(trip.sheet.stops, listing.stops))
    }
  }
}

// The paste doesn't list the trip, or has it as a repeat or holds it back.
spec fn is_skipped(id: TripId, listings: [Listing], outcomes: [Outcome]) -> Bool {
  require outcomes.size == listings.size

  every number, listing in listings { listing.id != id or outcomes[number] is :unchanged | :held }
}

spec fn is_replaced(id: TripId, listings: [Listing], outcomes: [Outcome]) -> Bool {
  require outcomes.size == listings.size

  any number, listing in listings { listing.id == id and outcomes[number] is :replaced }
}

// The trip has the listing's counts, and its starting riders if it gives any.
spec fn is_entered(listing: Listing, trip: Trip) -> Bool {
  trip.id == listing.id
    and trip.sheet.stops == listing.stops
    and not trip.is_sample
    and if listing.starting is some(riders) {
      trip.sheet.starting == riders and trip.given().starting == riders
    }
}

// It's accepted as it was counted if that balances, and is in the queue if not.
spec fn is_sorted_out(trip: Trip) -> Bool {
  counted = trip.sheet.counted()
  if balances(trip.sheet, counted) {
    trip.status == :accepted(counted)
  } else {
    trip.status is :waiting
  }
}

// Apart from its stops, it has at most what other trips can do to it: new riders at its ends, which
// may reopen it, and an answer to its order. So it's not accepted now unless it was, with the same
// repair.
spec fn has_only_side_effects(was: Trip, now: Trip) -> Bool {
  changes_only(was, now, [:stops, :ends, :status, :answers])
    and (now.sheet.starting == was.sheet.starting or now.sheet.starting == was.given().starting)
    and match (was.status, now.status) {
      (:accepted(_), :waiting) | (:recount, :recounted) => true
      else => now.status == was.status
    }
}

// The same counts, pins and certainties, under the listing's names for its stops.
spec fn is_renamed(was: Trip, now: Trip, listing: Listing) -> Bool {
  has_only_side_effects(was, now)
    and now.sheet.stops.size == was.sheet.stops.size == listing.stops.size
    and every at, stop in was.sheet.stops {
      now.sheet.stops[at] == Stop { ..stop, name: listing.stops[at].name }
    }
}

// The same counts, pins and certainties.
spec fn is_intact(was: Trip, now: Trip) -> Bool {
  now.sheet.stops == was.sheet.stops and has_only_side_effects(was, now)
}

spec fn Survey.keeps(self, was: Trip) -> Bool {
  any now in @trips { is_intact(was, now) }
}

// The listing says how many stayed aboard after this trip, or it's the recount that was ordered.
spec fn bears_on(listing: Listing, trip: Trip) -> Bool {
  (trip.id.runs_into(listing.id) and listing.starting is not none)
    or answers_recount(listing.id, trip)
}

// The trip has another's number at an end that this new one may come to meet.
spec fn displaces(id: TripId, trip: Trip) -> Bool {
  (trip.id.runs_into(id) and trip.sheet.carried != trip.given().carried)
    or (id.runs_into(trip.id) and trip.sheet.starting != trip.given().starting)
}

// The trip is just as it was, unless one of the listings has a bearing on it.
spec fn Survey.leaves_alone(self, before: Survey, was: Trip, listings: [Listing]) -> Bool {
  @trips.has(was) or any listing in listings {
    bears_on(listing, was) or (not before.has(listing.id) and displaces(listing.id, was))
  }
}

// An order's answers are those that it had, and the new trips that could be its recount.
spec fn Survey.notes_answers(self, before: Survey, was: Trip, listings: [Listing]) -> Bool {
  any now in @trips {
    now.id == was.id and takes_answers(now) == takes_answers(was) and every id: TripId {
      is_new = lists(listings, id) and not before.has(id)
      now.answers.has(id) == (was.answers.has(id) or (is_new and answers_recount(id, was)))
    }
  }
}

// Numbers that she rejected are neither back in the queue nor accepted.
spec fn Survey.keeps_rejected(self, was: Trip) -> Bool {
  if was.status is :recount | :recounted {
    any now in @trips {
      now.id == was.id
        and (now.status is :recount | :recounted
          or not have_same_numbers_under_any_names(was.sheet.stops, now.sheet.stops))
    }
  }
}

// Nothing new counts as given for this trip, except for a pasted `starting`.
spec fn is_given_only(trip: Trip, earlier: Ends, listings: [Listing]) -> Bool {
  trip.given().carried == earlier.carried
    and (trip.given().starting == earlier.starting or has_pasted_start(trip, listings))
}

spec fn has_pasted_start(trip: Trip, listings: [Listing]) -> Bool {
  any listing in listings {
    listing.id == trip.id and listing.starting == trip.given().starting
  }
}

spec fn Survey.remembers(self, was: Trip, listings: [Listing]) -> Bool {
  any now in @trips {
    now.id == was.id and is_given_only(now, was.given(), listings)
  }
}

// A new trip carries the number that was given for the next one. It starts with the number that was
// given for the one before, unless its own is pasted.
spec fn meet_rightly(first: Trip, next: Trip, added: [Listing]) -> Bool {
  if lists(added, first.id) {
    next.sheet.starting == next.given().starting
  } else if lists(added, next.id) {
    next.sheet.starting == first.given().carried
      or (next.sheet.starting == next.given().starting and has_pasted_start(next, added))
  } else {
    true
  }
}

// Like Survey's own claim, this leaves out a bus that has two trips at either time.
spec fn is_right_link(trips: [Trip], at: Int, added: [Listing]) -> Bool {
  not (0 < at < trips.size)
    or not trips[at - 1].id.runs_into(trips[at].id)
    or is_at_once_with_previous(trips, at - 1)
    or is_at_once_with_previous(trips, at + 1)
    or meet_rightly(trips[at - 1], trips[at], added)
}

// Survey's own claim settles the ends that aren't linked.
spec fn Survey.fits_in(self, added: [Listing]) -> Bool {
  every at, trip in @trips {
    is_right_link(@trips, at, added)
      and if lists(added, trip.id) { is_given_only(trip, Ends { starting: 0, carried: 0 }, added) }
  }
}
