// The columns under the chart: each stop's name, its counts to pin, and how certain they are.
import icons { Icon }
import ../desk
import ../rules/sheet { Certainty, Count, Flow, Side, Stop }

// `clashing` has the pins that make a repair impossible.
pub view StopColumns(
  stops: List<Stop>,
  flows: List<Flow>,
  clashing: List<(Size, Side)>,
  is_locked: Bool,
) {
  <div class="stop legend" aria-hidden="true">
    <span></span>
    <span>"On"</span>
    <span>"Off"</span>
    <span>"Certainty"</span>
  </div>
  for at, stop in stops key at {
    <div class="stop">
      <span class="name" id="stop-{at}">{stop.name}</span>
      for side in Side.all {
        <CountButton
          class={side.name}
          class.clashing={clashing.has((Size(at), side))}
          aria-label="Pin {stop.count(side).riders} {side.name} at {stop.name}"
          disabled={is_locked}
          count={stop.count(side)}
          repaired={flows[at].riders(side)}
          on.click={desk.decide(:toggle_pin(at, side))}
        />
      }
      <select
        class={stop.certainty.name}
        aria-label="Certainty at {stop.name}"
        disabled={is_locked}
        value={stop.certainty}
        on.change={desk.decide(:set_certainty(at, value))}
      >
        for certainty in Certainty.all {
          <option value={certainty.name}>{certainty.label}</option>
        }
      </select>
    </div>
  }
}

view CountButton(count: Count, repaired: Int, ...button) {
  live is_changed = repaired != count.riders

  <button
    class="plain count"
    class.changed={@is_changed}
    aria-pressed={count.is_pinned}
    aria-description={if @is_changed { some("Repaired to {repaired}") } else { none }}
    data-tip={if count.is_pinned { "Unpin" } else { "Pin at {count.riders}" }}
    ...
  >
    if @is_changed {
      <del>"{count.riders}"</del>
      " "
      <ins>"{repaired}"</ins>
    } else {
      "{count.riders}"
    }
    <Icon name={icons.pin}/>
  </button>
}
