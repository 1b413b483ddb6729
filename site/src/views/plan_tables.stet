// The tables of a plan's quotas, and of the trips outside them.
import fields
import extra/data_table
import ../rules/coverage { Grade, Need }
import ../rules/plan { Quota }
import ../rules/progress { Outside, RouteProgress }
import ../rules/trip { clock_time }
import ./labels { RouteSign }
import ./routes { NeedBadge }

// A quota, a route's total, or a route and direction that's outside the plan.
pub data PlanRow {
  id: Text,
  route: Text,
  label: Text,
  // Only a quota has these.
  hours: Text? = none,
  wanted: Int = 0,
  need: Need,
  grades: List<Grade>,
}

pub PlanRow is fields.Fields

fn quota_rows(route: RouteProgress) -> List<PlanRow> {
  total = PlanRow {
    id: "total {route.route}",
    route: route.route,
    label: route.quotas.size.with_noun("quota", "quotas"),
    wanted: route.quotas.sum(row => Int(row.quota.trips)),
    need: route.need(),
    grades: route.quotas.flat_map(row => row.coverage.grades),
  }

  var rows: List<PlanRow> = [total]
  for at, row in route.quotas {
    rows.push(PlanRow {
      id: "{at} {route.route}",
      route: route.route,
      label: direction_and_days(row.quota),
      hours: hours(row.quota),
      wanted: row.quota.trips,
      need: row.need(),
      grades: row.coverage.grades,
    })
  }

  rows
}

fn direction_and_days(quota: Quota) -> Text {
  direction = if quota.direction.is_empty() { "Any direction" } else { quota.direction }
  "{direction} · {quota.days?.label else "Any day"}"
}

fn hours(quota: Quota) -> Text {
  match (quota.from, quota.to) {
    (some(from), some(to)) => "{clock_time(from)}–{clock_time(to)}"
    (some(from), none) => "From {clock_time(from)}"
    (none, some(to)) => "Before {clock_time(to)}"
    (none, none) => "Any time"
  }
}

fn outside_rows(outside: [Outside]) -> List<PlanRow> {
  var rows = List<PlanRow>()
  for at, row in outside {
    rows.push(PlanRow {
      id: "{at}",
      route: row.coverage.route,
      label: if row.direction.is_empty() { "No direction" } else { row.direction },
      need: row.need(),
      grades: row.coverage.grades,
    })
  }

  rows
}

// No column sorts, since that would part the quotas from their route's total.
fn columns_under(heading: Str, figures: List<data_table.Column>) -> List<data_table.Column> {
  [
    data_table.column("route", heading, sortable: false, cell_class: "wrap"),
    data_table.column(
      "need",
      "Still to survey",
      width: 176,
      numeric: true,
      cell_class: "card-top",
      has_data: false,
    ),
  ]
    + figures
    + Grade.all.map(grade => figure(grade.name, grade.label))
}

fn figure(field: Str, label: Str) -> data_table.Column {
  data_table.column(field, label, width: 84, numeric: true, cell_class: "figure", has_data: false)
}

pub view QuotaTable(routes: List<RouteProgress>) {
  live columns = columns_under("Quota", [figure("wanted", "Wanted")])
  live rows = routes.flat_map(route => quota_rows(route))
  live table = data_table.table(@rows, row => row.id, @columns, is_paged: false)

  <data_table.Search table={@table} label="Find a route"/>
  <data_table.Table table={@table} label="Quotas" class="plan-table quotas" cell={Cell}/>
}

pub view OutsideTable(outside: List<Outside>) {
  live columns = columns_under("Route and direction", [])
  live rows = outside_rows(outside)
  live table = data_table.table(@rows, row => row.id, @columns)

  <data_table.Table table={@table} label="Outside the plan" class="plan-table outside" cell={Cell}/>
  if @table.page_count > 1 { <data_table.Footer table={@table}/> }
}

view Cell(row: PlanRow, field: Text) {
  match field {
    // A quota names its route too, since the total above it may have scrolled away.
    "route" if row.hours is some(span) => <span class="quota">
      <b>{row.route}</b> " {row.label} · " <span class="hours">{span}</span>
    </span>
    "route" => <span class="signed"><RouteSign route={row.route}/> " {row.label}"</span>
    "need" => <NeedBadge need={row.need}/>
    "wanted" => "{row.wanted}"
    else => "{row.grades.count(grade => grade.name == field)}"
  }
}
