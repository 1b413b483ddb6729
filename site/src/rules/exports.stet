// The files that the page gives out. Each has the headings that a paste needs.
import csv
import ./progress { Progress }
import ./queue { loads }
import ./sheet { Stop }
import ./survey { Survey }
import ./trip { TripId, clock_time }

const stop_headings: List<Text> = ["date", "bus", "route", "direction", "departs", "stop"]

pub const progress_headings: List<Text> = [
  "route", "direction", "days", "from", "to", "trips", "good", "to_review", "heavy", "recount",
  "needed",
]

// Names are marked as words, so that a spreadsheet neither runs one nor turns route 3-4 into a
// date.
fn new_writer(more_headings: List<Text>) -> csv.Writer {
  var writer =
    csv.Writer.for_people(',', columns: [:general, :words, :words, :words, :general, :words])
  writer.write_row(stop_headings + more_headings)
  writer
}

fn stop_cells(id: TripId, stop: Stop) -> List<Text> {
  [id.date, id.bus, id.route, id.direction, id.time(), stop.name]
}

// A trip's starting and carried riders are each on one row only, so that its columns add up.
pub fn balanced_csv(survey: Survey) -> Text {
  var writer =
    new_writer(["starting", "on", "off", "carried", "load", "counted_on", "counted_off", "pinned"])
  for trip in survey.trips {
    :accepted(flows) = trip.status else continue
    sheet = trip.sheet
    for at, load in loads(sheet.starting, flows) {
      stop = sheet.stops[at]
      figures: List<Text> = [
        if at == 0 { "{sheet.starting}" } else { "" },
        "{flows[at].boardings}",
        "{flows[at].exits}",
        if at == flows.size - 1 { "{sheet.carried}" } else { "" },
        "{load.leaving}",
        "{stop.boardings.riders}",
        "{stop.exits.riders}",
        pinned_label(stop.boardings.is_pinned, stop.exits.is_pinned),
      ]
      writer.write_row(stop_cells(trip.id, stop) + figures)
    }
  }

  writer.take_text()
}

table pinned_label(boardings: Bool, exits: Bool) -> Str {
  true  | true  => "both"
  true  | false => "on"
  false | true  => "off"
  false | false => ""
}

// The old counts are left out, so that they can't sway the surveyor.
pub fn recount_csv(survey: Survey) -> Text {
  var writer = new_writer(["on", "off", "certainty"])
  for trip in survey.trips {
    if trip.status is not :recount { continue }
    for stop in trip.sheet.stops { writer.write_row(stop_cells(trip.id, stop) + ["", "", ""]) }
  }

  writer.take_text()
}

pub fn progress_csv(progress: Progress) -> Text {
  var writer = csv.Writer.for_people(',', columns: [:words, :words])
  writer.write_row(progress_headings)
  for row in progress.quotas {
    (quota, coverage) = (row.quota, row.coverage)
    cells: List<Text> = [
      quota.route,
      quota.direction,
      quota.days?.label else "",
      quota.from.map(from => clock_time(from)) else "",
      quota.to.map(to => clock_time(to)) else "",
      "{quota.trips}",
      "{coverage.count(:good)}",
      "{coverage.count(:waiting)}",
      "{coverage.count(:heavy)}",
      "{coverage.count(:recount)}",
      "{row.need().to_survey()}",
    ]
    writer.write_row(cells)
  }

  writer.take_text()
}
