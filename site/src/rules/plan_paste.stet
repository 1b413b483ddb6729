// Reads a pasted plan: a row of headings, and then a row for each quota.
import ./cells { names_total, read_departure }
import ./columns { CountsColumn, PlanColumn }
import ./coverage { Target }
import ./exports { progress_headings }
import ./plan { Days, Plan, Quota }
import ./rows { Ignored, Problem, Row, has_headings, read_table }
import ./trip { Departure }

// `ignored` leaves out the progress file's own columns, since that's meant to be pasted back.
pub data PlanReading {
  plan: Plan? = none,
  problems: List<Problem> = [],
  ignored: List<Ignored> = [],
}

// Counts may have a column named `trips` too, and are still counts.
pub fn is_plan(text: Str) -> Bool {
  has_headings<PlanColumn>(text) and not has_headings<CountsColumn>(text)
}

pub fn read_plan(text: Str) -> PlanReading {
  claim (result.plan is none) == (not result.problems.is_empty())

  pasted = read_table<PlanColumn>(text) catch problem { return PlanReading { problems: [problem] } }
  rows = pasted.rows.filter(row => not names_total(row.cell(:route)))
  ignored = pasted.ignored.filter(column => not progress_headings.has(column.heading.lower_ascii()))
  var listed = List<(Size, Quota)>(), problems = List<Problem>()
  for row in rows {
    quota = read_quota(row) catch problem {
      problems.push(problem)
      continue
    }

    clashing = listed.filter(((_, above)) => above.overlaps(quota)).map(((line, _)) => "{line}")
    if not clashing.is_empty() {
      others = if clashing.size == 1 { "the one on line" } else { "any of those on lines" }
      problems.push(
        row.problem("A trip could fit both this quota and {others} {clashing.join(", ")}.")
      )
    }

    listed.push((row.line, quota))
  }

  if rows.is_empty() {
    problems.push(Problem { line: 1, message: "There are no quotas under the headings." })
  }

  if not problems.is_empty() { return PlanReading { problems, ignored } }
  plan = Plan.of(listed.map(((_, quota)) => quota)) else panic("each of its refusals is a problem")
  PlanReading { plan, ignored }
}

fn read_quota(row: Row<PlanColumn>) -> Quota {
  if row.cell(:route).is_empty() { fail row.problem("The route is missing.") }
  days = read_days(row)
  (from, to) = (read_time(row, :from), read_time(row, :to))
  if to is some(end) and end <= (from else 0) {
    start = if from is none { "00:00" } else { row.cell(:from) }
    fail row.problem(
      "“{row.cell(:to)}” has to be later than {start}. After midnight, write a time such as 26:00."
    )
  }

  trips = read_target(row.cell(:trips))
    else fail row.problem("“{row.cell(:trips)}” isn't a number of trips from 1 to 99.")
  Quota { route: row.cell(:route), direction: row.cell(:direction), days, from, to, trips }
}

fn read_days(row: Row<PlanColumn>) -> Days? {
  cell = row.cell(:days)
  if cell.is_empty() { return none }
  days = Days.from_name(cell.lower_ascii())
    else fail row.problem("“{cell}” should be Weekday, Saturday or Sunday.")
  days
}

fn read_time(row: Row<PlanColumn>, column: PlanColumn) -> Departure? {
  cell = row.cell(column)
  if cell.is_empty() { return none }
  minutes = read_departure(cell) else fail row.problem("“{cell}” isn't a time such as 07:40.")
  minutes
}

fn read_target(cell: Str) -> Target? { Target.of(try cell.parse_digits(10)) }
