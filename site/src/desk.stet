// The page's state: the survey and its plan, which trip is open, and what can be undone.
import json { Json }
import storage
import extra/undo
import widgets/toasts
import ./rules/plan { Plan }
import ./rules/queue { Tray, tray_for }
import ./rules/sheet { Riders }
import ./rules/survey { Survey }
import ./rules/trip { Decision, TripId }
import ./sample { sample_survey }
import ./trip_names { time_and_route }

// `is_sample` is only true in text that was saved before each trip had its own mark.
data Work { survey: Survey, is_sample: Bool = false, plan: Plan? = none }
Work is Json

fn read_work(text: Str) -> Work? {
  var work = try json.try_decode<Work>(text)
  if work.is_sample { work.survey.mark_as_sample() }
  work.is_sample = false
  work
}

fn Work.with_survey(self, take survey: Survey) -> Work {
  claim result.plan == @plan and result.survey == old survey

  Work { survey, plan: @plan }
}

fn Work.with_plan(take self, take plan: Plan?, drops_sample: Bool = false) -> Work {
  claim result.plan == old plan
  claim if not drops_sample or old @survey.sample_size() == 0 { result.survey == old @survey }
  claim every trip in old @survey.trips {
    trip.is_sample or result.survey.find(trip.id) is not none
  }

  if drops_sample { @survey.remove_sample() }
  @plan = plan
  self
}

fn Work.without_trip(take self, at: Size) -> Work {
  claim result.plan == old @plan
  claim result.survey.trips.size == old @survey.trips.size - 1
  claim result.survey.find(old @survey.trips[at].id) is none

  @survey.remove(at)
  self
}

// Once the bookmarked trip has left the tray, the one that followed it is open.
data Place { tray: Tray = :waiting, bookmark: TripId? = none }

var place = Place {}

// Undo brings back the place too, so that what it changed is in view.
var history = undo.History<(Work, Place)>.new(max_steps: 50)

live saved = storage.slot(
  "survey",
  sample_work(),
  from_text: read_work,
  shows_notice: false,
  on.outside_change: @history.clear(),
)

pub live survey = @saved.value.survey
pub live plan = @saved.value.plan
pub live has_sample = @survey.sample_size() > 0
pub live survey_without_sample = @survey.without_sample()
pub live is_unreadable = @saved.is_unreadable
pub live is_unsaved = @saved.has_failed
pub live can_undo = @history.can_undo()
pub live can_redo = @history.can_redo()
pub live tray = @place.tray
pub live listed = @tray.places(@survey)

live position =
  @listed.find_where(at => @place.bookmark is some(id) and @survey.trips[at].id >= id) else 0

pub live current: Size? = @listed.get(@position)

fn sample_work() -> Work { Work { survey: sample_survey() } }

// The survey that pasted counts or a pasted plan would meet.
pub fn survey_for_paste(drops_sample: Bool) -> Survey {
  if drops_sample { @survey_without_sample } else { @survey }
}

pub fn show_tray(chosen: Tray) { @place = Place { tray: chosen } }

pub fn open(at: Size) {
  trip = @survey.trips[at]
  @place = Place { tray: tray_for(trip.status), bookmark: trip.id }
}

pub fn move_by(steps: Int) {
  if 0 <= @position + steps < @listed.size { open(@listed[@position + steps]) }
}

pub fn decide(decision: Decision) {
  at = @current else return
  if not change_trip(at, it => it.decide(at, decision)) { return }
  decided = @survey.trips[at]
  if tray_for(decided.status) == @tray { return }
  match decided.status {
    :waiting => open(at)
    :accepted(_) =>
      toasts.show("Accepted the {time_and_route(decided.id)}.", kind: :success, duration: 3s)
    else => toasts.show("Ordered a recount of the {time_and_route(decided.id)}.", duration: 3s)
  }
}

pub fn set_starting(riders: Riders) {
  at = @current else return
  hand_over(at, @survey.before(at), it => it.set_starting(at, riders))
}

pub fn set_carried(riders: Riders) {
  at = @current else return
  hand_over(at, @survey.after(at), it => it.set_carried(at, riders))
}

fn hand_over(at: Size, neighbor: Size?, change: fn(edit Survey)) {
  was_accepted = neighbor is some(other) and @survey.trips[other].status is :accepted(_)
  if not change_trip(at, change) { return }
  trip = @survey.trips[neighbor else return]
  if was_accepted and trip.status is :waiting {
    toasts.show(
      "That also changes the {time_and_route(trip.id)}, so it's back in the queue.",
      kind: :warning,
    )
  }
}

// It goes by the trip's id, since another tab may have changed the list while she was being asked.
pub fn remove_trip(id: TripId) {
  at = @survey.find(id) else return toasts.show(
    "Another tab has already removed the {time_and_route(id)}.",
    kind: :warning,
  )

  open(at)
  work = @saved.value.without_trip(at)
  is_saved = if work.survey.trips.is_empty() { start_on(work) } else { take_step(work) }
  if is_saved {
    toasts.show("Removed the {time_and_route(id)}.", duration: 3s)
  }
}

pub fn replace_survey(take next: Survey) -> Bool { start_on(@saved.value.with_survey(next)) }

pub fn load_sample() { _ = replace_survey(sample_survey()) }

pub fn replace_plan(take next: Plan, drops_sample: Bool) -> Bool {
  take_step(@saved.value.with_plan(next, drops_sample: drops_sample))
}

pub fn remove_plan() { _ = take_step(@saved.value.with_plan(none)) }

fn start_on(take work: Work) -> Bool {
  if not take_step(work) { return false }
  @place = Place {}
  true
}

// The trip is bookmarked first, so that it stays open if the change puts another ahead of it.
fn change_trip(at: Size, change: fn(edit Survey)) -> Bool {
  open(at)
  var work = copy @saved.value
  change(edit work.survey)
  take_step(work)
}

// A save that Undo can take back.
fn take_step(work: Work) -> Bool {
  if work == @saved.value { return true }
  before = (copy @saved.value, copy @place)
  if not save(work) { return false }
  @history.record(before)
  true
}

// Returns false if another tab has saved a survey that this one hadn't heard of. That's shown in
// place of `work`, which was decided without seeing it.
fn save(work: Work) -> Bool {
  shown = copy @saved.value
  is_current = @saved.change(newest => {
    if newest != shown { return false }
    newest = copy work
    true
  })

  if not is_current {
    @history.clear()
    toasts.show("Another tab has changed the survey. Check it, and try again.", kind: :warning)
  }

  is_current
}

pub fn step_back() {
  var state = (copy @saved.value, copy @place)
  if @history.undo(edit state) { restore(state) }
}

pub fn step_forward() {
  var state = (copy @saved.value, copy @place)
  if @history.redo(edit state) { restore(state) }
}

fn restore(state: (Work, Place)) {
  if save(state.0) { @place = state.1 }
}
