// The columns of the two kinds of pasted table, and the headings that each is known by.

// The columns of one kind of table.
pub trait Column: Key + Plain {
  columns() -> List<Self>

  // They're in lower case, with commas between them.
  headings(self) -> Str
  is_needed(self) -> Bool
  label(self) -> Text
}

pub fn column_headed<C: Column>(heading: Str) -> C? {
  name = heading.lower_ascii().replace("_", " ")
  C.columns().first_where(column => column.headings().split(',').list().has(name))
}

pub table CountsColumn | is_required: Bool | names: Str {
  date                 | false             | "date,day"
  bus                  | false             | "bus,vehicle,block"
  route                | true              | "route,line"
  direction            | false             | "direction,dir"
  departs              | true              | "departs,departure,start time,trip time"
  starting             | false             | "starting,starting riders"
  stop                 | true              | "stop,stop name"
  on                   | true              | "on,ons,boardings"
  off                  | true              | "off,offs,exits,alightings"
  certainty            | false             | "certainty,confidence"
}

pub CountsColumn is Column {
  fn columns() -> List<CountsColumn> { CountsColumn.all }
  fn headings(self) -> Str { @names }
  fn is_needed(self) -> Bool { @is_required }
  fn label(self) -> Text { @name }
}

pub table PlanColumn | is_required: Bool | names: Str {
  route              | true              | "route"
  direction          | false             | "direction,dir"
  days               | false             | "days,day"
  from               | false             | "from"
  to                 | false             | "to"
  trips              | true              | "trips"
}

pub PlanColumn is Column {
  fn columns() -> List<PlanColumn> { PlanColumn.all }
  fn headings(self) -> Str { @names }
  fn is_needed(self) -> Bool { @is_required }
  fn label(self) -> Text { @name }
}
