// Deciding a survey's trips, and reading a saved one.
import json
import ./examples { morning }
import ./sheet { Flow }

test "a trip can't be accepted while its pins conflict" {
  var survey = morning()
  survey.decide(0, :toggle_pin(0, :boardings))
  survey.decide(0, :toggle_pin(1, :exits))
  survey.decide(0, :accept)
  expect survey.trips[0].status is :waiting

  survey.decide(0, :toggle_pin(1, :exits))
  survey.decide(0, :accept)
  expect survey.trips[0].status
    == :accepted([Flow { boardings: 10, exits: 0 }, Flow { boardings: 0, exits: 10 }])
}

test "a decided trip has to be reopened before it's pinned or decided again" {
  var survey = morning()
  survey.decide(0, :accept)
  survey.decide(2, :order_recount)
  decided = copy survey
  survey.decide(0, :toggle_pin(0, :boardings))
  survey.decide(0, :set_certainty(0, :guess))
  survey.decide(0, :order_recount)
  survey.decide(2, :accept)
  expect survey == decided

  survey.decide(0, :reopen)
  survey.decide(2, :reopen)
  expect survey == morning()
}

test "a saved survey isn't read if its trips are out of order, or if it has one twice" {
  saved = json.encode(morning())
  expect json.try_decode<Survey>(saved) == morning()
  expect json.try_decode<Survey>(saved.replace("460", "421")) is not none
  expect json.try_decode<Survey>(saved.replace("460", "420")) is none
  expect json.try_decode<Survey>(saved.replace("460", "419")) is none
}

test "a saved survey isn't read if it has riders that were given for neither end of a link" {
  var survey = morning()
  survey.set_carried(0, 3)
  saved = json.encode(survey)
  expect json.try_decode<Survey>(saved) == survey

  // The 3 was given only for the first trip.
  own = `"carried":3},"set_aside":{"starting":0,"carried":RIDERS}`
  expect json.try_decode<Survey>(saved.replace(`"carried":3}`, own.replace("RIDERS", "3")))
    is not none
  expect json.try_decode<Survey>(saved.replace(`"carried":3}`, own.replace("RIDERS", "2"))) is none
}
