fn plan_of(quota: Quota) -> Plan { Plan.of([quota]) else panic("one quota is a plan") }

fn trip_at(departs: Departure, date: Str = "2027-01-05", direction: Str = "Out") -> TripId {
  TripId { date, departs, route: "5", direction }
}

test "a quota runs from its first minute up to its last, which it leaves out" {
  plan = plan_of(Quota { route: "5", from: 360, to: 540, trips: 1 })
  expect [359, 360, 539, 540].map(departs => plan.place(trip_at(departs))) == [none, 0, 0, none]
  expect plan_of(Quota { route: "5", trips: 1 }).place(trip_at(each(0, 48 * 60 - 1))) == 0
}

test "a trip's day is that of its date, even after midnight" {
  (date, days) = each(
    ("2027-01-04", Days.weekday),
    ("2027-01-08", :weekday),
    ("2027-01-09", :saturday),
    ("2027-01-10", :sunday),
    ("2028-02-29", :weekday),
    ("9999-12-26", :sunday),
  )
  for wanted in Days.all {
    plan = plan_of(Quota { route: "5", days: wanted, trips: 1 })
    expect (plan.place(trip_at(each(420, 1450), date: date)) == 0) == (wanted == days)
  }
}

test "a trip with no real date fits only a quota whose days are blank" {
  trip = trip_at(420, date: each("", "Tue", "1/5/2027", "2027-1-5", "2027-02-29"))
  expect plan_of(Quota { route: "5", trips: 1 }).place(trip) == 0
  expect Days.all.all(days => plan_of(Quota { route: "5", days, trips: 1 }).place(trip) is none)
}

test "routes and directions are compared as they're spelled" {
  plan = plan_of(Quota { route: "5", direction: "Out", trips: 1 })
  expect plan.place(trip_at(420)) == 0
  expect plan.place(trip_at(420, direction: each("out", "Outbound", ""))) is none
  expect plan.place(TripId { ..trip_at(420), route: "05" }) is none
}

test "two quotas are refused just when some trip fits both" {
  var quotas = List<Quota>(), trips = List<TripId>()
  spans: List<(Departure?, Departure?)> = [(none, none), (none, 60), (60, none), (0, 61), (60, 120)]
  for direction in ["", "In", "Out"] {
    for days in [none, some(Days.weekday), some(Days.sunday)] {
      for (from, to) in spans {
        quotas.push(Quota { route: "5", direction, days, from, to, trips: 1 })
      }
    }

    for date in ["", "2027-01-05", "2027-01-10"] {
      for departs in [0, 60, 61, 120] {
        trips.push(trip_at(departs, date: date, direction: direction))
      }
    }
  }

  for one in quotas {
    fitting = trips.filter(trip => plan_of(one).place(trip) == 0)
    for other in quotas {
      is_shared = fitting.any(trip => plan_of(other).place(trip) == 0)
      expect (Plan.of([one, other]) is none) == is_shared
      expect Plan.of([one, Quota { ..other, route: "9" }]) is not none
    }
  }
}

expect Plan.of([]) is none
