// A survey plan: how many good trips are wanted, and where and when.
import json { Json }
import time
import ./coverage { Target }
import ./trip { Departure, TripId }

pub table Days | label: Str {
  weekday      | "Weekday"
  saturday     | "Saturday"
  sunday       | "Sunday"
}

// An empty `direction`, and each part that's none, fits every trip.
pub data Quota {
  route: Text,
  direction: Text = "",
  days: Days? = none,
  from: Departure? = none,
  to: Departure? = none,
  trips: Target,
} where @to is none or (@from else 0) < (@to else 0)

pub spec fn fits(id: TripId, quota: Quota) -> Bool {
  id.route == quota.route
    and (quota.direction == "" or id.direction == quota.direction)
    and (if quota.days is some(days) { falls_on(id.date, days) })
    and (if quota.from is some(from) { id.departs >= from })
    and (if quota.to is some(to) { id.departs < to })
}

spec fn falls_on(written: Str, days: Days) -> Bool {
  date = time.Date.parse(written) else return false
  match days {
    :weekday => date.weekday() <= 5
    :saturday => date.weekday() == 6
    :sunday => date.weekday() == 7
  }
}

// Where and when a trip ran. `days` is none unless it has a real date, written as YYYY-MM-DD.
data Run { route: Text, direction: Text, days: Days?, departs: Departure }

fn Run.of(id: TripId) -> Run {
  claim every quota: Quota { quota.takes(result) == fits(id, quota) }

  days = time.Date.parse(id.date).map(date => days_of(date.weekday()))
  Run { route: id.route, direction: id.direction, days, departs: id.departs }
}

table days_of(weekday: Int) -> Days {
  6    => :saturday
  7    => :sunday
  else => :weekday
}

fn Quota.takes(self, run: Run) -> Bool {
  @route == run.route
    and (@direction.is_empty() or @direction == run.direction)
    and (@days is none or @days == run.days)
    and @start() <= run.departs < @end()
}

fn Quota.start(self) -> Int { @from else 0 }

fn Quota.end(self) -> Int { @to else (48 * 60) }

// Whether one trip could fit both.
pub fn Quota.overlaps(self, other: Quota) -> Bool {
  @route == other.route
    and (@direction.is_empty() or other.direction.is_empty() or @direction == other.direction)
    and (@days is none or other.days is none or @days == other.days)
    and max(@start(), other.start()) < min(@end(), other.end())
}

// No plan is refused for nothing: this trip fits both of two quotas that overlap.
pub proof fn overlap_is_real(one: Quota, other: Quota, id: TripId) {
  require one.overlaps(other)
  require id.route == one.route and id.departs == max(one.from else 0, other.from else 0)
  require id.direction == if one.direction == "" { other.direction } else { one.direction }
  require falls_on(id.date, one.days else (other.days else :weekday))
  claim fits(id, one) and fits(id, other)
}

pub type Plan { pub readonly quotas: List<Quota> }
  claim not @quotas.is_empty()
  // allow(slow-guard): A plan has hundreds of quotas, and most pairs differ in their routes.
  claim every later in 0..@quotas.size {
    every earlier in 0..later { not @quotas[earlier].overlaps(@quotas[later]) }
  }

pub Plan is Json

// It's none if there are no quotas, or if two overlap.
pub fn Plan.of(quotas: [Quota]) -> Plan? {
  spec has_overlap = any later in 0..quotas.size {
    any earlier in 0..later { quotas[earlier].overlaps(quotas[later]) }
  }

  claim (result is none) == (quotas.is_empty() or has_overlap)
  claim if result is some(plan) { plan.quotas == quotas }

  if quotas.is_empty() { return none }
  for at, quota in quotas {
    if quotas[..at].any(earlier => earlier.overlaps(quota)) { return none }
  }

  Plan { quotas }
}

// The position of the quota that a trip fits, or none if it's outside the plan.
pub fn Plan.place(self, id: TripId) -> Size? {
  // So no trip fits two.
  claim every at, quota in @quotas { (result == at) == fits(id, quota) }
  claim if result is some(at) { at < @quotas.size }

  run = Run.of(id)
  @quotas.find_where(quota => quota.takes(run))
}
