import ./examples { flows_of, sheet_of }

test "a trip runs into a later one on the same bus and day, up to two hours on" {
  first = TripId { date: "Mon", bus: "B1", departs: 600, route: "7" }
  expect first.runs_into(TripId { ..first, departs: 720, route: "9" })
  expect not first.runs_into(TripId { ..first, departs: 721 })
  expect not first.runs_into(TripId { ..first, route: "9" })
  expect not first.runs_into(TripId { ..first, departs: 630, bus: "B2" })
  expect not first.runs_into(TripId { ..first, departs: 630, date: "Tue" })

  unknown = TripId { ..first, bus: "" }
  expect not unknown.runs_into(TripId { ..unknown, departs: 630 })
}

test "changes up and down both count toward a correction" {
  correction = Correction.of(sheet_of([(12, 0), (0, 8)]), flows_of([(10, 0), (0, 10)]))
  expect correction == Correction { changed: 4, counted: 20 }
}

expect not Correction { changed: 10, counted: 100 }.is_heavy()
expect Correction { changed: 10, counted: 99 }.is_heavy()
expect Correction { changed: 0, counted: 0 }.percent() == 0
