// Drawn histories of pasting and typing on one bus, for the tests of the riders at its trips' ends.
import json
import ./examples { Few, listing }
import ./sheet { Riders }
import ./survey { Listing, Survey }
import ./trip { TripId }

// Trips are linked if they're up to three turns apart. One in four is on a second route, so the bus
// sometimes has two at once.
pub type Turn = Int where 0 <= it <= 5
pub type Quarter = Int where 0 <= it <= 3
pub data Drawn { turn: Turn, quarter: Quarter, starting: Few?, exits: Few }
pub type Step = carry(Turn, Few) | start(Turn, Few) | accept(Turn) | reload

// The number that was last pasted or typed for each end, which the test keeps for itself.
pub data Given { starting: Map<TripId, Riders> = Map(), carried: Map<TripId, Riders> = Map() }

pub fn Drawn.listed(self) -> Listing {
  route = if @quarter == 3 { "9" } else { "7" }
  listing(40 * @turn, 2, @exits, route: route, starting: @starting.map(riders => riders))
}

pub fn take_step(edit survey: Survey, edit given: Given, step: Step) {
  size = survey.trips.size
  match step {
    :carry(turn, riders) => {
      survey.set_carried(turn % size, riders)
      given.carried[survey.trips[turn % size].id] = riders
    }
    :start(turn, riders) => {
      survey.set_starting(turn % size, riders)
      given.starting[survey.trips[turn % size].id] = riders
    }
    :accept(turn) => survey.decide(turn % size, :accept)
    :reload => survey = json.try_decode<Survey>(json.encode(survey)) else panic("it was just saved")
  }
}

// Returns the listings that went in.
pub fn paste(edit survey: Survey, edit given: Given, listings: [Listing]) -> List<Listing> {
  var entered = List<Listing>()
  for number, outcome in survey.add_all(listings) {
    if outcome is :unchanged | :held { continue }
    entered.push(listings[number])
    if listings[number].starting is some(riders) { given.starting[listings[number].id] = riders }
  }

  entered
}

pub fn is_doubled(survey: Survey, at: Size) -> Bool {
  survey.trips.count(trip => trip.id.departs == survey.trips[at].id.departs) > 1
}
