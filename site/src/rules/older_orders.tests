import json
import ./examples { listing, order_recount, survey_of }

test "an order that was saved without its answers is owed once no trip that's left could be one" {
  var survey =
    survey_of([listing(400, 9, 9, date: "2027-01-05"), listing(400, 9, 9, date: "2027-01-06")])
  order_recount(edit survey, 0)
  _ = survey.add_all([listing(400, 9, 9, date: "2027-01-07")])

  // A field that the page doesn't know is skipped.
  older = json.encode(survey).replace(`"answers"`, `"unknown"`)
  survey = json.try_decode<Survey>(older) else panic("it still opens")

  _ = survey.add_all([listing(400, 9, 9, date: "2027-01-08")])
  for at in [3, 2] {
    survey.remove(at)
    expect survey.trips[0].status is :recounted
  }

  survey.remove(1)
  expect survey.trips[0].status is :recount
}
