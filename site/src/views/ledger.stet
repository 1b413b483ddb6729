// The sum that a trip has to satisfy, with fields for the riders at its two ends.
import icons { Icon }
import widgets/toasts
import ../desk
import ../rules/cells { read_riders }
import ../rules/queue { likely_carried }
import ../rules/sheet { Flow, Riders, Sheet, Side, max_riders, total }
import ../trip_names { time_and_route }

// The numbers that are being typed in the two fields, if they're valid so far.
pub data Preview { starting: Riders? = none, carried: Riders? = none }

pub view Ledger(at: Size, sheet: Sheet, flows: List<Flow>, edit preview: Preview, is_locked: Bool) {
  live adds_up = sheet.starting + total(flows, :boardings) == total(flows, :exits) + sheet.carried

  <div class="ledger">
    <div class="side">
      <Handover
        label="Starting riders"
        riders={sheet.starting}
        preview={edit @preview.starting}
        is_locked={is_locked}
        on.set={desk.set_starting(value)}
      >
        <Neighbor at={desk.survey.before(at)} relation="from" otherwise="no earlier trip surveyed"/>
      </Handover>
      <span class="sign">"+"</span>
      <Total label="Boardings" side={:boardings} sheet={sheet} flows={flows}/>
    </div>
    <span class="sign equals" class.danger={not @adds_up}>
      if @adds_up { "=" } else { "≠" }
    </span>
    <div class="side">
      <Total label="Exits" side={:exits} sheet={sheet} flows={flows}/>
      <span class="sign">"+"</span>
      <Handover
        label="Staying on"
        riders={sheet.carried}
        preview={edit @preview.carried}
        is_locked={is_locked}
        on.set={desk.set_carried(value)}
      >
        <Neighbor at={desk.survey.after(at)} relation="for" otherwise="no next trip surveyed"/>
      </Handover>
    </div>
  </div>
}

pub view CarryHint(at: Size) {
  if likely_carried(desk.survey, at) is some(riders) {
    <div class="carry-hint">
      <small>"This bus's next trip is short of riders."</small>
      <button class="small" on.click={desk.set_carried(riders)}>
        <Icon name={icons.users}/>"Mark {riders} as staying on"
      </button>
    </div>
  }
}

view Total(label: Str, side: Side, sheet: Sheet, flows: List<Flow>) {
  live counted = total(sheet.counted(), side)
  live shown = total(flows, side)

  <div class="term total">
    <span>{label}</span>
    <b class.changed={@shown != @counted}>"{@shown}"</b>
    <small>
      if @shown == @counted { "as counted" } else { "{@counted} counted" }
    </small>
  </div>
}

// What's being typed is only previewed, since each number on the way to "12" could reopen another
// trip. It's set at Enter, or when the focus leaves.
view Handover(
  label: Str,
  riders: Riders,
  edit preview: Riders?,
  is_locked: Bool,
  on.set: Riders,
  children: view(),
) {
  var typed: Text? = none

  fn try_out(text: Str) {
    @typed = text
    @preview = read_riders(text.trim())
  }

  fn finish() {
    if @typed is none { return }
    if @preview is some(entered) {
      on.set(entered)
    } else {
      toasts.show("Enter a whole number of riders, from 0 to {max_riders}.", kind: :warning)
    }

    @typed = none
    @preview = none
  }

  <div class="term">
    <span>{label}</span>
    <div class="stepper">
      <button
        class="icon ghost"
        aria-label="{label}: one fewer"
        disabled={is_locked or riders == 0}
        on.click={on.set(riders - 1)}
      >
        <Icon name={icons.minus}/>
      </button>
      <input
        inputmode="numeric"
        aria-label={label}
        disabled={is_locked}
        value={@typed else "{riders}"}
        on.input={try_out(value)}
        on.blur={finish()}
        on.keydown.enter={finish()}
      />
      <button
        class="icon ghost"
        aria-label="{label}: one more"
        disabled={is_locked or riders == max_riders}
        on.click={on.set(riders + 1)}
      >
        <Icon name={icons.plus}/>
      </button>
    </div>
    <small>children()</small>
  </div>
}

view Neighbor(at: Size?, relation: Str, otherwise: Str) {
  if at is some(place) {
    <button class="link" on.click={desk.open(place)}>
      "{relation} the {time_and_route(desk.survey.trips[place].id)}"
    </button>
  } else {
    {otherwise}
  }
}
