expect column_headed<CountsColumn>("Stop_Name") == :stop
  and column_headed<CountsColumn>("stop id") is none

test "each column is known by all its headings" {
  for (column, headings) in [
    (CountsColumn.date, "date|day"),
    (:bus, "bus|vehicle|block"),
    (:route, "route|line"),
    (:direction, "direction|dir"),
    (:departs, "departs|departure|start time|trip time"),
    (:starting, "starting|starting riders"),
    (:stop, "stop|stop name"),
    (:on, "on|ons|boardings"),
    (:off, "off|offs|exits|alightings"),
    (:certainty, "certainty|confidence"),
  ] {
    for heading in headings.split('|') { expect column_headed<CountsColumn>(heading) == column }
  }
}
