// The page's state: the survey, and which of its trips is open.
import widgets/toasts
import ./rules/queue { Tray, tray_for }
import ./rules/sheet { Riders }
import ./rules/trip { Decision, TripId }
import ./sample { sample_survey }

pub var survey = sample_survey()
pub var tray = Tray.waiting

// Once this trip has left the tray, the one that followed it is open.
var bookmark: TripId? = none

pub live listed = @tray.places(@survey)

live position =
  @listed.find_where(at => @bookmark is some(id) and @survey.trips[at].id >= id) else 0

pub live current: Size? = @listed.get(@position)

pub fn show_tray(chosen: Tray) {
  @tray = chosen
  @bookmark = none
}

pub fn open(at: Size) {
  @tray = tray_for(@survey.trips[at].status)
  @bookmark = @survey.trips[at].id
}

pub fn decide(decision: Decision) {
  at = @current else return
  @bookmark = @survey.trips[at].id
  @survey.decide(at, decision)
  decided = @survey.trips[at]
  if tray_for(decided.status) == @tray { return }
  match decided.status {
    :waiting => open(at)
    :accepted(_) => toasts.show("Accepted {decided.id.name()}.", kind: :success, duration: 3s)
    else => toasts.show("Ordered a recount of {decided.id.name()}.", duration: 3s)
  }
}

pub fn set_starting(riders: Riders) {
  at = @current else return
  if riders == @survey.trips[at].sheet.starting { return }
  warn_if_accepted(@survey.before(at))
  @bookmark = @survey.trips[at].id
  @survey.set_starting(at, riders)
}

pub fn set_carried(riders: Riders) {
  at = @current else return
  if riders == @survey.trips[at].sheet.carried { return }
  warn_if_accepted(@survey.after(at))
  @bookmark = @survey.trips[at].id
  @survey.set_carried(at, riders)
}

fn warn_if_accepted(neighbor: Size?) {
  trip = @survey.trips[neighbor else return]
  if trip.status is :accepted(_) {
    toasts.show("That also changes {trip.id.name()}, so it's back in the queue.", kind: :warning)
  }
}
