// Finds which column of a pasted history holds what.

pub type Field =
  | date
  | time
  | title
  | series
  | screen
  | length
  | season
  | episode
  | profile
  | extra_kind

pub data Columns {
  positions: Map<Field, Size>,
  // How many cells the header has, or none if there isn't one.
  headings: Size?,
  // Whether a time that doesn't say otherwise is in UTC, and not by the family's clocks.
  is_utc: Bool = false,
  // What a bare number in the length's column counts, if its heading says.
  length_unit: Duration? = none,
  // A number under "Series" may be a season's, but under "Show" it's a name.
  is_series_a_show: Bool = false,
}

table field_named(name: Str) -> Field? {
  "date" or "day" or "when" or "watched at" or "date watched" or "timestamp" => :date
  "time" or "start" or "start time" or "started" => :time
  "title" or "show" or "series" or "name" or "program" or "programme" => :title
  "screen" or "device" or "device type" or "player" => :screen
  "length" or "duration" or "minutes" or "mins" or "seconds" => :length
  "season"                    => :season
  "episode"                   => :episode
  "profile" or "profile name" => :profile
  "supplemental video type"   => :extra_kind
  else                        => none
}

// Of two columns for one field the first is read, unless it may be a person's name or a day of the
// week. A "series" may be a season's number, so it displaces nothing.
fn gives_way(earlier: Str, later: Str) -> Bool {
  earlier is "name" | "day" and later is not "name" | "day" | "series"
}

// A heading without what it has in brackets.
fn name_of(heading: Str) -> Text { heading.lower_ascii().replace("_", " ").cut('(').0.trim() }

// As in "seconds" or "duration (hours)".
fn unit_of(heading: Str) -> Duration? {
  in_brackets = (heading.cut('(').1 else "").cut(')').0.trim()
  if heading.contains("milli") or in_brackets == "ms" { return 1ms }
  if heading.contains("sec") or in_brackets == "s" { return 1s }
  if heading.contains("hour") or in_brackets is "h" | "hr" | "hrs" | "h:mm" | "hh:mm" { return 1h }

  is_minutes = heading.cut(':').0.contains("min") or in_brackets.cut(':').0 is "m" | "mm"
  if is_minutes or in_brackets.ends_with(":ss") { 1m } else { none }
}

// If the first row isn't a header, the columns are taken to be when, title, screen and length.
pub fn find_columns(first_row: [Text]) -> Columns {
  var columns = Columns { positions: Map(), headings: first_row.size }, names = Map<Field, Text>()
  has_title = first_row.any(cell => name_of(cell) == "title")
  for at, cell in first_row {
    (heading, name) = (cell.lower_ascii(), name_of(cell))
    is_series = has_title and name is "series" | "show"
    field = if is_series { Field.series } else { field_named(name) else continue }
    if names.get(field) is some(earlier) and not gives_way(earlier, name) { continue }
    names[field] = name
    columns.positions[field] = at
    if field == :series { columns.is_series_a_show = name == "show" }
    if field == :length { columns.length_unit = unit_of(heading) }

    // Netflix's full export is in UTC without saying so, and only it has a column for extras.
    if field == :extra_kind or heading.contains("utc") { columns.is_utc = true }
  }

  if columns.positions.has(:title) and columns.positions.size > 1 { return columns }
  usual: [Field] = [:date, :title, :screen, :length]
  var positions = Map<Field, Size>()
  for at, field in usual { positions[field] = at }
  Columns { positions, headings: none }
}

pub fn Columns.has_header(self) -> Bool { @headings is not none }

// Netflix's has just "Title,Date", and always begins with the latest.
pub fn Columns.is_short_export(self) -> Bool {
  @headings == 2 and @positions.get(:title) == 0 and @positions.get(:date) == 1
}

// Then a separator in one cell has pushed the rest under the wrong headings.
pub fn Columns.is_overrun_by(self, row: [Text]) -> Bool {
  @headings is some(count) and row.size > count and row[count..].any(cell => not cell.is_blank())
}

// This is empty if the history has no such column, or the row is too short.
pub fn Columns.cell(self, row: [Text], field: Field) -> Text {
  at = @positions.get(field) else return ""
  (row.get(at) else "").trim()
}
