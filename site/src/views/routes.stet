// The screen that shows which routes need more surveying.
import fields
import storage
import extra/data_table
import ../desk
import ../rules/coverage { Coverage, Grade, Need, Target, route_coverage, total_need }
import ../rules/trip { heavy_percent }
import ./labels { RouteSign }
import ./plan_dialog { PlanButton }

live target = storage.slot("target", Target(4))
live routes = route_coverage(desk.survey, @target.value)
live needs = @routes.map(route => route.need(@target.value))
live short_routes = @needs.count(need => need is :trips(_))

pub data RouteRow {
  route: Text,
  good: Int,
  waiting: Int,
  heavy: Int,
  recount: Int,
  to_survey: Int,
  need: Need,
  grades: List<Grade>,
}

pub RouteRow is fields.Fields

fn row_for(coverage: Coverage, wanted: Target) -> RouteRow {
  RouteRow {
    route: coverage.route,
    good: coverage.count(:good),
    waiting: coverage.count(:waiting),
    heavy: coverage.count(:heavy),
    recount: coverage.count(:recount),
    to_survey: coverage.to_survey(wanted),
    need: coverage.need(wanted),
    grades: coverage.grades,
  }
}

pub view Routes() {
  live columns = [
    data_table.column("route", "Route"),
    data_table.column("to_survey", "Still to survey"),
    data_table.column("squares", "Trips", cell_class: "wrap", has_data: false),
    data_table.column("good", Grade.good.label),
    data_table.column("waiting", Grade.waiting.label),
    data_table.column("heavy", Grade.heavy.label),
    data_table.column("recount", Grade.recount.label),
  ]
  live rows = @routes.map(route => row_for(route, @target.value))
  live table = data_table.table(@rows, row => row.route, @columns)

  <div class="panel">
    <header class="panel-heading">
      <hgroup>
        <h2>
          match total_need(@needs) {
            :trips(_) => "{@short_routes.with_noun("route needs", "routes need")} more surveying"
            :queue => "Whether to survey more depends on the queue"
            :nothing => "No route needs more surveying"
          }
        </h2>
        <p>
          "A trip is good if it's accepted, with a repair of {heavy_percent}% or less."
          if desk.has_sample { " These figures count the sample trips." }
        </p>
      </hgroup>
      <label class="target">
        "Good trips wanted on each route"
        <input type="number" min="1" max="99" value={@target.value} on.change={@target.set(value)}/>
      </label>
      <PlanButton/>
    </header>
    <data_table.Table table={@table} label="Routes">
      view cell(row, field) {
        match field {
          "route" => <RouteSign route={row.route}/>
          "to_survey" => <NeedBadge need={row.need}/>
          "squares" => <Squares grades={row.grades} missing={row.to_survey - row.recount}/>
          else => "{@table.cell_text(row, field)}"
        }
      }
    </data_table.Table>
    if @table.page_count > 1 { <data_table.Footer table={@table}/> }
    <div class="row legend muted">
      for grade in Grade.all {
        <span><i class="square {grade.name}"></i>{grade.label}</span>
      }
      <span><i class="square missing"></i>"Not surveyed yet"</span>
    </div>
  </div>
}

pub view NeedBadge(need: Need) {
  match need {
    :trips(trips) => <span class="badge danger">{trips.with_noun("more trip", "more trips")}</span>
    :queue => <span class="badge warning">"Depends on the queue"</span>
    :nothing => <span class="badge success">"None"</span>
  }
}

// A square for each trip. The row's numbers say the same, for those who can't see it.
view Squares(grades: List<Grade>, missing: Int) {
  <span class="squares" aria-hidden="true">
    for at, grade in grades key at { <i class="square {grade.name}"></i> }
    for _ in 0..missing { <i class="square missing"></i> }
  </span>
}
