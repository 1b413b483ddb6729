// The screen that shows which routes need more surveying.
import fields
import storage
import extra/data_table
import ../desk
import ../rules/coverage { Coverage, Grade, Target, route_coverage }
import ../rules/trip { heavy_percent }
import ./labels { RouteSign }

live target = storage.slot("target", Target(4))
live routes = route_coverage(desk.survey, @target.value)
live short_routes = @routes.count(route => route.to_survey(@target.value) > 0)

pub data RouteRow {
  route: Text,
  good: Int,
  waiting: Int,
  heavy: Int,
  recount: Int,
  to_survey: Int,
  grades: List<Grade>,
}

pub RouteRow is fields.Fields

fn row_for(coverage: Coverage, wanted: Target) -> RouteRow {
  RouteRow {
    route: coverage.route,
    good: coverage.count(:good),
    waiting: coverage.count(:waiting),
    heavy: coverage.count(:heavy),
    recount: coverage.count(:recount),
    to_survey: coverage.to_survey(wanted),
    grades: coverage.grades,
  }
}

pub view Routes() {
  live columns = [
    data_table.column("route", "Route"),
    data_table.column("to_survey", "Still to survey"),
    data_table.column("squares", "Trips", cell_class: "wrap", has_data: false),
    data_table.column("good", Grade.good.label),
    data_table.column("waiting", Grade.waiting.label),
    data_table.column("heavy", Grade.heavy.label),
    data_table.column("recount", Grade.recount.label),
  ]
  live rows = @routes.map(route => row_for(route, @target.value))
  live table = data_table.table(@rows, row => row.route, @columns)

  <div class="panel">
    <header class="panel-heading">
      <hgroup>
        <h2>
          if @short_routes == 0 {
            "No route needs"
          } else {
            {@short_routes.with_noun("route needs", "routes need")}
          }
          " more surveying"
        </h2>
        <p>"A trip is good if it's accepted, with a repair of {heavy_percent}% or less."</p>
      </hgroup>
      <label class="target">
        "Good trips wanted on each route"
        <input type="number" min="1" max="99" value={@target.value} on.change={@target.set(value)}/>
      </label>
    </header>
    <data_table.Table table={@table} label="Routes">
      view cell(row, field) {
        match field {
          "route" => <RouteSign route={row.route}/>
          "to_survey" => <Need row={row}/>
          "squares" => <Squares grades={row.grades} missing={row.to_survey - row.recount}/>
          else => "{@table.cell_text(row, field)}"
        }
      }
    </data_table.Table>
    if @table.page_count > 1 { <data_table.Footer table={@table}/> }
    <div class="row legend muted">
      for grade in Grade.all {
        <span><i class="square {grade.name}"></i>{grade.label}</span>
      }
      <span><i class="square missing"></i>"Not surveyed yet"</span>
    </div>
  </div>
}

view Need(row: RouteRow) {
  if row.to_survey > 0 {
    <span class="badge danger">{row.to_survey.with_noun("more trip", "more trips")}</span>
  } else if row.good < @target.value {
    <span class="badge warning">"Depends on the queue"</span>
  } else {
    <span class="badge success">"None"</span>
  }
}

// A square for each trip. The row's numbers say the same, for those who can't see it.
view Squares(grades: List<Grade>, missing: Int) {
  <span class="squares" aria-hidden="true">
    for at, grade in grades key at { <i class="square {grade.name}"></i> }
    for _ in 0..missing { <i class="square missing"></i> }
  </span>
}
