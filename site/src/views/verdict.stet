// Says in words what's wrong with a trip, and what has been done or can be done about it.
import ../rules/conflict { Conflict }
import ../rules/queue { find_fault }
import ../rules/sheet { Flow, Sheet }
import ../rules/trip { Correction, Trip }

pub view Verdict(trip: Trip, repaired: List<Flow>?, conflict: Conflict?, children: view()) {
  <div class="verdict" role="status">
    match trip.status {
      :waiting => {
        if repaired is some(flows) {
          <Proposal sheet={trip.sheet} correction={Correction.of(trip.sheet, flows)}/>
        } else {
          <Note tone="impossible" heading="The pinned counts make a repair impossible.">
            if conflict is some(found) { "{explain(trip.sheet, found)} " }
            "Unpin a count that's marked in red, or order a recount."
          </Note>
        }
      }
      :accepted(flows) => <Note tone="sound" heading="Accepted, and ready to export.">
        {extent(Correction.of(trip.sheet, flows))}
      </Note>
      :recount => <Note tone="aside" heading="A recount has been ordered.">
        "The trip is on the recount sheet, under Export. Paste its new counts when they come in."
      </Note>
      :recounted => <Note tone="aside" heading="This departure has been surveyed again.">
        "The new counts are a trip of their own, and these aren't exported."
      </Note>
    }
    children()
  </div>
}

view Proposal(sheet: Sheet, correction: Correction) {
  <Note
    tone={if correction.changed == 0 { "sound" } else { "proposed" }}
    heading={describe_fault(sheet)}
  >
    {extent(correction)}
    if correction.is_heavy() { " That's a heavy repair, so a recount would be safer." }
  </Note>
}

view Note(tone: Literal, heading: Str, children: view()) {
  <p class={tone}>
    <strong>{heading}</strong>
    <span>children()</span>
  </p>
}

fn describe_fault(sheet: Sheet) -> Text {
  match find_fault(sheet) {
    some(:extra_on(riders)) => "{riders.with_noun("rider", "riders")} never got off."
    some(:extra_off(riders)) => "{riders.with_noun("rider", "riders")} got off who never got on."
    some(:below_zero(stop)) => "The totals agree, but the load falls below zero at {stop}."
    none => "The counts balance."
  }
}

fn extent(correction: Correction) -> Text {
  if correction.changed == 0 { return "No count needs changing." }
  "The repair changes the counts by {correction.changed} in all, which is {correction.percent()}% "
    + "of the {correction.counted} boardings and exits counted."
}

fn explain(sheet: Sheet, conflict: Conflict) -> Text {
  (entering, leaving) = (conflict.entering, conflict.leaving)
  match conflict.stretch {
    :too_few_by(at) =>
      "By {sheet.stops[at].name}, {leaving} must get off, but only {entering} can have been aboard."
    :too_few_to_carry =>
      "In all, {leaving} must get off or stay on, but only {entering} can have been aboard."
    :too_many_from(at) => "From {sheet.stops[at].name}, {entering} must get on, but only {leaving} can then get off or stay on."
    :too_many_from_start =>
      "In all, {entering} must have been aboard, but only {leaving} can get off or stay on."
  }
}
