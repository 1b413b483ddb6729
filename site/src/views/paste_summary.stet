// The survey that a paste would make, and what to tell the supervisor before she adds it.
import ../rules/paste { Reading }
import ../rules/survey { Survey }
import ../rules/trip { TripId }

pub data Summary { survey: Survey, sentences: List<Text> }

pub fn summarize(before: Survey, reading: Reading) -> Summary {
  var survey = copy before
  outcomes = survey.add_all(reading.rides)

  var to_review = 0, balanced = 0
  for at, ride in reading.rides {
    if outcomes[at] is :unchanged | :held { continue }
    if is_accepted(survey, ride.id) { balanced += 1 } else { to_review += 1 }
  }

  reopened =
    before.trips.count(trip => trip.status is :accepted(_) and not is_accepted(survey, trip.id))
  findings = [
    (to_review, "will join the queue."),
    (balanced, "will be accepted as counted."),
    (outcomes.count(outcome => outcome is :replaced), "will replace earlier counts."),
    (outcomes.count(outcome => outcome is :unchanged), "that you already have will be skipped."),
    (
      outcomes.count(outcome => outcome is :held),
      "will be skipped, to keep counts that are accepted or pinned. Reopen and unpin those to replace them.",
    ),
    (reading.uncounted, "with no counts will be skipped."),
    (
      reopened,
      "that had been accepted will go back to the queue, as the riders staying on have changed.",
    ),
  ]

  var sentences = List<Text>()
  for (trips, fate) in findings {
    if trips > 0 { sentences.push("{trips.with_noun("trip", "trips")} {fate}") }
  }

  if sentences.is_empty() { sentences.push("There are no rows under the headings.") }
  Summary { survey, sentences }
}

fn is_accepted(survey: Survey, id: TripId) -> Bool {
  survey.find(id) is some(at) and survey.trips[at].status is :accepted(_)
}
