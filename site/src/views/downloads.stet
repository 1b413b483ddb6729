// The screen that exports the balanced trips, the sheet for recounts and the plan's progress.
import browser
import fields
import icons { Icon }
import extra/data_table
import ../desk
import ../rules/exports { balanced_csv, progress_csv, recount_csv }
import ../rules/plan { Plan }
import ../rules/progress { Progress }
import ../rules/sheet { total }
import ../rules/trip { Correction, Trip }
import ../trip_names { date_and_bus, time_and_direction }
import ./labels { RouteSign }

pub data TripRow {
  place: Size,
  route: Text,
  trip: Text,
  surveyed: Text,
  starting: Int,
  boardings: Int,
  exits: Int,
  carried: Int,
  repair: Int,
}

pub TripRow is fields.Fields

fn accepted_rows(trips: [Trip]) -> List<TripRow> {
  var rows = List<TripRow>()
  for place, trip in trips {
    :accepted(flows) = trip.status else continue
    rows.push(TripRow {
      place,
      route: trip.id.route,
      trip: time_and_direction(trip.id),
      surveyed: date_and_bus(trip.id),
      starting: trip.sheet.starting,
      boardings: total(flows, :boardings),
      exits: total(flows, :exits),
      carried: trip.sheet.carried,
      repair: Correction.of(trip.sheet, flows).percent(),
    })
  }

  rows
}

// Without the byte-order mark, Excel garbles accented names.
fn download(name: Str, text: Str) { Files.download(File(["\u{feff}{text}"], name)) }

pub view Downloads() {
  <BalancedTrips/>
  <RecountSheet/>
  if desk.plan is some(plan) { <ProgressSheet plan={plan}/> }
}

view BalancedTrips() {
  live columns = [
    data_table.column("route", "Route"),
    data_table.column("trip", "Trip"),
    data_table.column("surveyed", "Surveyed"),
    data_table.column("starting", "Starting"),
    data_table.column("boardings", "Boardings"),
    data_table.column("exits", "Exits"),
    data_table.column("carried", "Staying on"),
    data_table.column("repair", "Repair"),
  ]
  live rows = accepted_rows(desk.survey.trips)
  live table = data_table.table(@rows, row => "{row.place}", @columns)
  live waiting = desk.survey.trips.count(trip => trip.status is :waiting)

  <div class="panel">
    <header class="panel-heading">
      <hgroup>
        <h2>{@rows.size.with_noun("balanced trip", "balanced trips")}</h2>
        <p>
          "The file has a row for each stop, with the original counts beside the balanced ones."
          if @waiting > 0 {
            " It leaves out the {@waiting.with_noun("trip", "trips")} still to review."
          }
        </p>
        if desk.has_sample {
          <p><strong>"These files include the sample trips, which are made up."</strong></p>
        }
      </hgroup>
      <button
        class="primary"
        disabled={@rows.is_empty()}
        on.click={download("balanced-trips.csv", balanced_csv(desk.survey))}
      >
        <Icon name={icons.download}/>
        "Download balanced trips"
      </button>
    </header>
    <data_table.Table
      table={@table}
      label="Balanced trips"
      empty="Accept a trip, and it will be listed here."
    >
      view cell(row, field) {
        match field {
          "route" => <RouteSign route={row.route}/>
          "repair" => if row.repair == 0 {
            <span class="muted">"None"</span>
          } else {
            "{row.repair}%"
          }
          else => "{@table.cell_text(row, field)}"
        }
      }
    </data_table.Table>
    if @table.page_count > 1 { <data_table.Footer table={@table}/> }
  </div>
}

view RecountSheet() {
  live ordered = desk.survey.trips.count(trip => trip.status is :recount)

  <div class="panel">
    <header class="panel-heading">
      <hgroup>
        <h2>"{@ordered.with_noun("trip", "trips")} to recount"</h2>
        <p>
          "The sheet lists each trip's stops, for surveyors to fill in. Paste it back when they have."
        </p>
      </hgroup>
      <button
        disabled={@ordered == 0}
        on.click={download("recount-sheet.csv", recount_csv(desk.survey))}
      >
        <Icon name={icons.clipboard_list}/>
        "Download recount sheet"
      </button>
    </header>
  </div>
}

view ProgressSheet(plan: Plan) {
  <div class="panel">
    <header class="panel-heading">
      <hgroup>
        <h2>"{plan.quotas.size.with_noun("quota", "quotas")} in the plan"</h2>
        <p>
          "The file has each quota's figures and what it still needs. You can paste it back as a plan."
        </p>
      </hgroup>
      <button
        on.click={download("plan-progress.csv", progress_csv(Progress.of(plan, desk.survey)))}
      >
        <Icon name={icons.calendar_check}/>
        "Download plan progress"
      </button>
    </header>
  </div>
}
