// Adds pasted trips to a survey, without overwriting the supervisor's work.
//
// The rules of a paste are the claims on `add_all`, in the words of intake_terms.stet. Every other
// claim, invariant and step here only carries their proof, in the words of intake_proof.stet.
part of survey

// One trip's counts as a paste lists them. `starting` is none if they didn't say.
pub data Listing { id: TripId, starting: Riders? = none, stops: List<Stop> }

// A listing is `held` back if it would overwrite counts that have been accepted or pinned. One
// that's `renamed` has the trip's own numbers, so only its stops' names are taken.
pub type Outcome = added | replaced | renamed | unchanged | held

// The survey that a paste makes, and the outcome of each of its listings.
pub data Intake { survey: Survey, outcomes: List<Outcome> }

pub fn Survey.with_paste(take self, listings: [Listing]) -> Intake {
  outcomes = @add_all(listings)
  Intake { survey: self, outcomes }
}

// Adds the listings, and accepts those that balance as they were counted.
pub fn Survey.add_all(edit self, listings: [Listing]) -> List<Outcome> {
  // No trip is dropped, left out or made up.
  claim every id: TripId { @has(id) == ((old self).has(id) or lists(listings, id)) }

  // Each listing gets the outcome that it's due, so a trusted trip is always skipped.
  claim result.size == listings.size
  claim every number, listing in listings { is_due(old self, listing, result[number]) }

  // A trip that's added or replaced has the pasted counts, and is accepted just if they balance.
  claim every number, listing in listings {
    if are_distinct(listings) and result[number] is :added | :replaced {
      any trip in @trips { is_entered(listing, trip) and is_sorted_out(trip) }
    }
  }

  // One that's renamed takes only the names.
  claim every number, listing in listings {
    if are_distinct(listings) and result[number] is :renamed {
      every was in old @trips {
        was.id != listing.id or any now in @trips { is_renamed(was, now, listing) }
      }
    }
  }

  // Any other is never overwritten, and changes only if a listing has a bearing on it.
  claim every trip in old @trips {
    if is_skipped(trip.id, listings, result) {
      @keeps(trip) and @leaves_alone(old self, trip, listings)
    }
  }

  // Just the new trips that could be its recount answer an order, unless its counts are replaced.
  claim every trip in old @trips {
    is_replaced(trip.id, listings, result) or @notes_answers(old self, trip, listings)
  }

  // Numbers that she rejected don't come back.
  claim if are_distinct(listings) {
    every trip in old @trips { @keeps_rejected(trip) }
  }

  // No number is made up or forgotten, and each new trip has the right riders at its ends.
  claim every trip in old @trips { @remembers(trip, listings) }
  claim @fits_in(listings.filter(listing => (old self).find(listing.id) is none))

  // Each listing is judged before any goes in, since one can send an accepted trip back to the
  // queue.
  outcomes = listings.map(listing => @outcome(listing))
  added = listings.filter(listing => @find(listing.id) is none)
  renamed = listings.filter(listing => @outcome(listing) is :renamed)

  // They go in by the clock, or starting riders could be taken from a trip that isn't the one
  // before.
  taken = listings
    .filter(listing => @outcome(listing) is :added | :replaced)
    .sorted_by(listing => listing.id)

  prove every number, listing in listings {
    taken.has(listing) == (outcomes[number] is :added | :replaced)
  }

  prove every listing in taken { listings.has(listing) }
  prove every trip in old @trips {
    lists(taken, trip.id) == is_replaced(trip.id, listings, outcomes)
  }

  prove every trip in old @trips {
    if is_skipped(trip.id, listings, outcomes) {
      not lists(taken, trip.id) and not lists(renamed, trip.id)
    }
  }

  @rename_all(renamed)
  spec named = self
  @enter_all(taken, added)
  prove every listing in renamed {
    every at, was in old @trips {
      if are_distinct(listings) and was.id == listing.id {
        @keeps(named.trips[at]) and any now in @trips { is_renamed(was, now, listing) }
      }
    }
  }

  outcomes
}

fn Survey.outcome(self, listing: Listing) -> Outcome {
  claim is_due(self, listing, result)

  known = @trips[@find(listing.id) else return :added]
  if known.sheet.has_same_numbers_and_names(listing.stops) { return :unchanged }
  match known.status {
    :accepted(_) => :held
    :waiting if known.sheet.has_pins() => :held
    _ if known.sheet.has_same_numbers_under_any_names(listing.stops) => :renamed
    else => :replaced
  }
}

fn Survey.rename_all(edit self, listings: [Listing]) {
  claim @has_renamed(old self, listings)

  for at in 0..@trips.size {
    edit trip = @trips[at]
    if listings.first_where(listing => listing.id == trip.id) is some(listing) {
      trip.rename_stops(listing.stops)
    }
  }
}

// `added` has those of the listings that are new, and the others replace a trip's counts.
fn Survey.enter_all(edit self, listings: [Listing], added: [Listing]) {
  proved require every listing in added { listings.has(listing) and not @has(listing.id) }
  proved require every listing in listings { @has(listing.id) or added.has(listing) }
  claim @has_taken(old self, listings, listings, added)
  claim if are_distinct(listings) { @has_entered(listings, listings.size) }

  for done, listing in listings {
    invariant @has_taken(old self, listings[..done], listings, added)
    invariant if are_distinct(listings) { @has_queued(listings[..done]) }

    spec before = self
    @put(listing, added)
    prove every trip in old @trips {
      lists(listings, trip.id) or @notes_answers(old self, trip, listings[..done + 1])
    } by {
      if not lists(listings, trip.id) {
        notes_one_more(old self, before, self, trip, listings, done)
      }
    }
  }

  // This waits until they're all in, since one trip's starting riders are another's carried ones.
  for done, listing in listings {
    invariant @has_taken(old self, listings, listings, added)
    invariant if are_distinct(listings) { @has_entered(listings, done) }

    @accept_if_balanced(listing.id)
  }
}

// `added` has all of the paste's new trips.
fn Survey.put(edit self, listing: Listing, added: [Listing]) {
  proved require added.has(listing) or (@has(listing.id) and not lists(added, listing.id))
  claim @has_put(old self, listing, added)
  claim every trip in old @trips {
    trip.id == listing.id or @notes_answers(old self, trip, [listing])
  }

  claim if (old self).fits_in(added) { @fits_in(added) }
  claim if (old self).has_its_answers() { @has_its_answers() }

  if @find(listing.id) is some(at) { return @replace(at, listing) }
  @answer_orders(listing.id)
  spec noted = self
  prove if (old self).has_its_answers() {
    every trip in @trips {
      every id in trip.answers { (id == listing.id or @has(id)) and may_stand_in(id, trip.id) }
    }
  }

  place = @insert(listing, added)
  prove every at, trip in @trips {
    if at != place {
      was = noted.trips[if at < place { at } else { at - 1 }]
      trip.id == was.id and trip.answers == was.answers
    }
  }
}

fn Survey.replace(edit self, at: Size, listing: Listing) {
  @trips[at].replace_stops(listing.stops)
  if listing.starting is some(riders) { @set_starting(at, riders) }
}

// Each neighbor's end is set just once, since an accepted trip is reopened by any change.
fn Survey.insert(edit self, listing: Listing, added: [Listing]) -> Size {
  proved require not @has(listing.id) and added.has(listing)
  claim @has_inserted(old self, result, listing, added)
  claim if (old self).fits_in(added) { @fits_in(added) }

  place = @trips.partition_point(trip => trip.id < listing.id)

  // A trip that leaves with one of its neighbors parts nothing, but a later one in the paste may.
  is_parting = 0 < place < @trips.size
    and added.any(other => is_between(@trips[place - 1].id, other.id, @trips[place].id))
  var trip = Trip(listing.id, Sheet { starting: listing.starting else 0, stops: listing.stops })
  if listing.starting is some(riders) { trip.note_own_start(riders) }
  if place > 0 {
    edit previous = @trips[place - 1]
    is_linked = previous.id.runs_into(listing.id)

    // A new trip before this one has taken the next one's starting riders, and doesn't hand them
    // on.
    goes_back = is_parting or (is_linked and added.any(other => other.id == previous.id))
    var riders = if goes_back { previous.given().carried } else { previous.sheet.carried }
    if is_linked {
      riders = listing.starting else riders
      trip.set_ends(riders, 0)
    }

    previous.set_ends(previous.sheet.starting, riders)
  }

  if place < @trips.size {
    edit next = @trips[place]
    if is_parting { next.set_ends(next.given().starting, next.sheet.carried) }
    if listing.id.runs_into(next.id) { trip.set_ends(trip.sheet.starting, next.sheet.starting) }
  }

  @trips.insert(place, trip)
  prove if (old self).fits_in(added) { is_right_link(@trips, place, added) }
  prove is_right_link(@trips, place + 1, added)
  prove every at in 0..place {
    if is_right_link(old @trips, at, added) { is_right_link(@trips, at, added) }
  }

  place
}

// The trip departs between two linked ones, and not at the same time as either.
fn is_between(first: TripId, id: TripId, next: TripId) -> Bool {
  first.runs_into(next) and first.runs_into(id) and id.runs_into(next)
}

fn Survey.accept_if_balanced(edit self, id: TripId) {
  claim @has_sorted_out(old self, id)

  at = @find(id) else panic("the listing has just been added")
  sheet = @trips[at].sheet
  if sheet.is_balanced_by(sheet.counted()) { @decide(at, :accept) }
}
