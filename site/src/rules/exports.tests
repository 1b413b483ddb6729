import ./examples { Few, SmallStop, accept_all, listing, sheet_of, small_sheet, survey_of }
import ./paste { read_counts }
import ./plan { Plan, Quota }
import ./plan_paste { read_plan }
import ./sheet { Side }
import ./survey { Listing }

type Third = Int where 0 <= it <= 2

type Step =
  | accept
  | recount
  | reopen
  | pin(Third, Side)
  | carry(Few)
  | start(Few)
  | paste([SmallStop; 3], Few?)

fn with_stops(at: Third, stops: [SmallStop], starting: Few?) -> Listing {
  listed = listing(60 * at, 0, 0, starting: starting.map(riders => riders))
  Listing { ..listed, stops: small_sheet(stops, 0, 0).stops }
}

data Line {
  departs: Text,
  starting: Int?,
  on: Size,
  off: Size,
  carried: Int?,
  load: Int,
  counted_on: Int,
  counted_off: Int,
  pinned: Text,
}

Line is csv.Csv

test "whatever is done to a survey, the exported file keeps the rules" (
  trips: [[SmallStop; 3]; 3],
  steps: List<(Third, Step)>,
) {
  var survey = Survey()
  for at, stops in trips { _ = survey.add_all([with_stops(at, stops, none)]) }
  accept_all(edit survey)
  for (at, step) in steps {
    match step {
      :accept => survey.decide(at, :accept)
      :recount => survey.decide(at, :order_recount)
      :reopen => survey.decide(at, :reopen)
      :pin(stop, side) => survey.decide(at, :toggle_pin(stop, side))
      :carry(riders) => survey.set_carried(at, riders)
      :start(riders) => survey.set_starting(at, riders)
      :paste(stops, starting) => _ = survey.add_all([with_stops(at, stops, starting)])
    }
  }

  lines = csv.decode<Line>(balanced_csv(survey), ',')
  expect lines.size == 3 * survey.trips.count(trip => trip.status is :accepted(_))
  for trip in lines.chunks(3) {
    var aboard = trip.sum(line => line.starting else 0)
    for line in trip {
      expect line.off <= aboard
      aboard += line.on - line.off
      expect line.load == aboard
      if line.pinned is "on" | "both" { expect line.on == line.counted_on }
      if line.pinned is "off" | "both" { expect line.off == line.counted_off }
    }

    expect aboard == trip.sum(line => line.carried else 0)
  }
}

test "awkward names can't run as formulas, and read back as they were" {
  var odd = listing(1510, 2, 2, date: "", bus: "007", route: "3-4", starting: 0)
  odd.stops[0].name = "=1+1"
  odd.stops[1].name = `Café "Ost", north`
  survey = survey_of([odd])
  expect balanced_csv(survey).contains("'=1+1")
  expect read_counts(balanced_csv(survey)).listings == [odd]
}

test "the file says which trip each row is from, and which of its counts were pinned" {
  id = TripId { date: "Mon", bus: "B1", departs: 425, route: "7", direction: "North" }
  var survey = Survey()
  _ = survey.add_all([
    Listing { id, starting: 2, stops: sheet_of([(9, 1), (4, 0), (0, 6), (0, 6)]).stops },
  ])
  survey.set_carried(0, 1)
  for (stop, side) in [(0, Side.boardings), (0, :exits), (1, :boardings), (2, :exits)] {
    survey.decide(0, :toggle_pin(stop, side))
  }

  survey.decide(0, :accept)
  expect balanced_csv(survey).lines()[1..] == [
    "Mon,B1,7,North,07:05,Stop 1,2,9,1,,10,9,1,both",
    "Mon,B1,7,North,07:05,Stop 2,,4,0,,14,4,0,on",
    "Mon,B1,7,North,07:05,Stop 3,,0,6,,8,0,6,off",
    "Mon,B1,7,North,07:05,Stop 4,,0,7,1,1,0,6,",
  ]
}

const awkward_names: List<Text> = [
  "5",
  "007",
  "3-4",
  "=1+1",
  "'=x",
  "-X",
  "@a",
  "'",
  "a,b",
  "a;b;c",
  "a\tb",
  "a\nb",
  `"Ost"`,
  "route",
  "Café",
  "true",
]

type Awkward = Int where 0 <= it < 16

test "a plan's progress reads back as the same plan, whatever its names" (
  rows: List<(Awkward, Awkward?, Quota)>,
) {
  var quotas = List<Quota>()
  for (route, direction, drawn) in rows {
    quota = Quota {
      ..drawn,
      route: awkward_names[route],
      direction: direction.map(at => awkward_names[at]) else "",
    }

    if not quotas.any(other => other.overlaps(quota)) { quotas.push(quota) }
  }

  plan = Plan.of(quotas) else return
  expect read_plan("\u{feff}" + progress_csv(Progress.of(plan, Survey()))).plan == plan
}

test "the progress file has each of a quota's figures under its own heading" {
  var survey = Survey()
  exits: List<Few> = [4, 4, 4, 4, 1, 1, 1, 1, 1, 1]
  for at, off in exits {
    _ = survey.add_all([listing(at, 4, off, date: "", bus: "", route: "=7")])
  }

  for at in 7..9 { survey.decide(at, :accept) }
  survey.decide(9, :order_recount)
  plan =
    Plan.of([Quota { route: "=7", from: 0, to: 1560, trips: 12 }]) else panic("it has one quota")
  expect progress_csv(Progress.of(plan, survey)).replace(`"`, "").lines() == [
    "route,direction,days,from,to,trips,good,to_review,heavy,recount,needed",
    "'=7,,,00:00,26:00,12,4,3,2,1,5",
  ]
}
