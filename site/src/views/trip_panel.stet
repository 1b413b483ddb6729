// The trip that's open, with its chart and the ways to decide it.
import icons { Icon }
import ../desk
import ../rules/conflict { find_conflict }
import ../rules/repair { repair }
import ../rules/sheet { Flow }
import ../rules/trip { Trip, TripId }
import ../trip_names { date_and_bus, time_and_direction }
import ./labels { RouteSign }
import ./ledger { CarryHint, Ledger, Preview }
import ./load_chart { LoadChart }
import ./removal_question
import ./stop_columns { StopColumns }
import ./verdict { Verdict }

pub view TripPanel(at: Size, saved: Trip) {
  var preview = Preview {}
  live trip = previewed(saved, @preview)
  live repaired: List<Flow>? = match @trip.status {
    :waiting => repair(@trip.sheet)
    :accepted(flows) => flows
    :recount | :recounted => none
  }

  live shown = @repaired else @trip.sheet.counted()
  live is_waiting = @trip.status is :waiting
  live conflict = if @is_waiting { find_conflict(@trip.sheet) } else { none }

  <article class="panel trip" aria-labelledby="trip-title">
    <header class="panel-heading">
      <RouteSign route={@trip.id.route}/>
      <hgroup>
        <h2 id="trip-title">{time_and_direction(@trip.id)}</h2>
        <p>{date_and_bus(@trip.id)}</p>
      </hgroup>
      <Decisions id={@trip.id} is_waiting={@is_waiting} can_accept={@repaired is not none}/>
    </header>
    <Verdict trip={@trip} repaired={@repaired} conflict={@conflict}>
      if @is_waiting { <CarryHint at={at}/> }
    </Verdict>
    <LoadChart sheet={@trip.sheet} repaired={@repaired}>
      <StopColumns
        stops={@trip.sheet.stops}
        flows={@shown}
        clashing={@conflict?.pins else []}
        is_locked={not @is_waiting}
      />
    </LoadChart>
    if @is_waiting {
      <p class="hint muted">
        "Click a count that you trust to pin it, and the repair moves elsewhere."
      </p>
    }
    <Ledger
      at={at}
      preview={edit @preview}
      sheet={@trip.sheet}
      flows={@shown}
      is_locked={not @is_waiting}
    />
  </article>
}

fn previewed(take trip: Trip, preview: Preview) -> Trip {
  trip.set_ends(preview.starting else trip.sheet.starting, preview.carried else trip.sheet.carried)
  trip
}

view Decisions(id: TripId, is_waiting: Bool, can_accept: Bool) {
  <div class="row decisions">
    <button class="ghost" on.click={removal_question.ask_to_remove(id)}>
      <Icon name={icons.trash}/>"Remove this trip"
    </button>
    <div class="row">
      if is_waiting {
        <button on.click={desk.decide(:order_recount)}>
          <Icon name={icons.clipboard_list}/>"Order a recount"
        </button>
        <button class="primary" disabled={not can_accept} on.click={desk.decide(:accept)}>
          <Icon name={icons.check}/>"Accept"
        </button>
      } else {
        <button on.click={desk.decide(:reopen)}><Icon name={icons.rotate_ccw}/>"Reopen"</button>
      }
    </div>
  </div>
}
