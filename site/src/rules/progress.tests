import ./examples { place_of, sheet_of }
import ./plan { Days }
import ./survey { Listing }
import ./trip { TripId }

// A small world, in which trips and quotas often meet at their edges.
type Route = Int where 0 <= it <= 2
type Way = blank | out | back
type Hour = Int where 0 <= it <= 3
type Wanted = Int where 1 <= it <= 2
type Fate = good | heavy | waiting | recount | recounted

table Day  | date: Str    | days: Days? {
  friday   | "2027-01-08" | :weekday
  saturday | "2027-01-09" | :saturday
  unknown  | "1/9/2027"   | none
}

data Drawn { route: Route, way: Way, day: Day, hour: Hour, fate: Fate }
data Asked { route: Route, way: Way, day: Day, from: Hour?, to: Hour?, trips: Wanted }

fn direction(way: Way) -> Text {
  if way is :blank { "" } else { way.name }
}

// The last hour is past midnight.
fn minutes(hour: Hour) -> Int { hour * 9 * 60 }

// A recounted trip is followed by the good one that answered its order, so `drawn` gains that.
fn survey_with_fates(edit drawn: List<Drawn>) -> Survey {
  var survey = Survey()

  // These go first, or the trip that answers them could answer other orders too.
  answered = drawn.filter(trip => trip.fate is :recounted)
  drawn = answered.flat_map(trip => [trip, Drawn { ..trip, fate: :good }].list())
    + drawn.filter(trip => trip.fate is not :recounted)
  var ids = List<TripId>()
  for number, trip in drawn {
    id = TripId {
      date: trip.day.date,
      bus: "B{number}",
      departs: minutes(trip.hour),
      route: "{trip.route}",
      direction: direction(trip.way),
    }

    stops = sheet_of([(10, 0), (0, if trip.fate is :good { 10 } else { 7 })]).stops
    _ = survey.add_all([Listing { id, stops }])
    if trip.fate is :recounted { survey.decide(place_of(survey, id), :order_recount) }
    ids.push(id)
  }

  for number, trip in drawn {
    if trip.fate is :heavy { survey.decide(place_of(survey, ids[number]), :accept) }
    if trip.fate is :recount { survey.decide(place_of(survey, ids[number]), :order_recount) }
  }

  survey
}

// Leaves in `asked` just those that the plan can have.
fn plan_of(edit asked: List<Asked>) -> Plan? {
  var quotas = List<Quota>(), kept = List<Asked>()
  for row in asked {
    if row.to is some(to) and to <= (row.from else 0) { continue }
    quota = Quota {
      route: "{row.route}",
      direction: direction(row.way),
      days: row.day.days,
      from: row.from.map(hour => minutes(hour)),
      to: row.to.map(hour => minutes(hour)),
      trips: row.trips,
    }

    if Plan.of(quotas + [quota]) is none { continue }
    quotas.push(quota)
    kept.push(row)
  }

  asked = kept
  Plan.of(quotas)
}

// The model, from the ticket's words.
fn suits(trip: Drawn, row: Asked) -> Bool {
  trip.route == row.route
    and (row.way is :blank or row.way == trip.way)
    and (row.day is :unknown or row.day == trip.day)
    and (row.from else 0) <= trip.hour < (row.to else 99)
}

fn figures(trips: [Drawn]) -> List<Int> {
  [Fate.good, :waiting, :heavy, :recount].map(fate => trips.count(trip => trip.fate == fate))
}

fn shown(coverage: Coverage) -> List<Int> { Grade.all.map(wanted => coverage.count(wanted)) }

fn lacking(row: Asked, trips: [Drawn]) -> Int {
  counts = figures(trips.filter(trip => suits(trip, row)))
  max(row.trips - counts[0] - counts[1], counts[3])
}

type Trips = List<Drawn> where it.size <= 8
type Rows = List<Asked> where 1 <= it.size <= 5

test "the figures, the needs and the order of the routes agree with a plain model" (
  drawn: Trips,
  asked: Rows,
) {
  var trips: List<Drawn> = drawn, rows: List<Asked> = asked
  plan = plan_of(edit rows) else return
  progress = Progress.of(plan, survey_with_fates(edit trips))
  expect trips.all(trip => rows.count(row => suits(trip, row)) <= 1)
  expect progress.quotas.map(row => row.quota) == plan.quotas
  expect progress.quotas.map(row => (shown(row.coverage), row.need().to_survey()))
    == rows.map(row => (figures(trips.filter(trip => suits(trip, row))), lacking(row, trips)))

  strays =
    trips.filter(trip => trip.fate is not :recounted and not rows.any(row => suits(trip, row)))
  expect progress.trips_outside() == strays.size
  for stray in strays {
    listed = progress.outside.filter(row => {
      row.coverage.route == "{stray.route}" and row.direction == direction(stray.way)
    })

    alike = strays.filter(trip => trip.route == stray.route and trip.way == stray.way)
    expect listed.map(row => shown(row.coverage)) == [figures(alike)]
  }

  total = rows.sum(row => lacking(row, trips)) + figures(strays)[3]
  is_met = rows.all(row => figures(trips.filter(trip => suits(trip, row)))[0] >= row.trips)
  expect progress.need()
    == if total > 0 { :trips(total) } else if is_met { :nothing } else { :queue }

  var routes = List<(Int, Int, Text)>()
  for first, row in rows {
    if rows[..first].any(above => above.route == row.route) { continue }
    needed = rows.filter(other => other.route == row.route).sum(other => lacking(other, trips))
    routes.push((-needed, first, "{row.route}"))
  }

  expect progress.routes().map(route => (route.need().to_survey(), route.route))
    == routes.sorted().map(route => (-route.0, route.2))
  for route in progress.routes() {
    expect route.quotas == progress.quotas.filter(row => row.quota.route == route.route)
  }
}

test "surveying is done only when the good trips are in, and no recount is owed anywhere" {
  (inside, outside, need) = each(
    (Fate.good, Fate.waiting, Need.nothing),
    (:good, :recounted, :nothing),
    (:good, :recount, :trips(1)),
    (:waiting, :good, :queue),
    (:waiting, :recount, :trips(1)),
    (:heavy, :good, :trips(1)),
    (:recount, :recount, :trips(2)),
  )
  trip = Drawn { route: 0, way: :out, day: :friday, hour: 1, fate: inside }
  var trips: List<Drawn> = [trip, Drawn { ..trip, route: 1, fate: outside }]
  plan = Plan.of([Quota { route: "0", trips: 1 }]) else panic("one quota is a plan")
  expect Progress.of(plan, survey_with_fates(edit trips)).need() == need
}
