// Turns pasted text into viewings, and accounts for every line that didn't become one.
import ../rules/viewing { Viewing, unknown_screen }
import ../titles/cells { Cells, read_row }
import ../titles/corrections { title_to_keep }
import ./columns { Columns, find_columns }
import ./line_order { put_oldest_first }
import ./lines { Line, split_lines }
import ./times {
  DateOrder, choose_order, has_one_colon, likely_unit, place_in_time, read_length, read_when,
}

pub table Fault | reason: Str {
  quotes        | "has a quote that isn't closed"
  cells         | "has more cells than there are headings, so a title may need quotes"
  date          | "has no date that can be read"
  title         | "has no title"
  length        | "has a length that can't be read"
}

pub data BadLine { key number: Int, text: Text, fault: Fault }

pub data Reading {
  viewings: List<Viewing> = [],
  bad_lines: List<BadLine> = [],
  // Trailers and previews, which play by themselves.
  extras: Int = 0,
  // The profiles in the history, the busiest first. Only one of them is read.
  profiles: List<Text> = [],
  on_other_profiles: Int = 0,
  // Whether the dates would make as much sense with the day and the month swapped.
  is_order_unclear: Bool = false,
  is_utc: Bool = false,
  // Whether a length such as 1:30 is read as hours and minutes, if there is one.
  is_colon_after_hours: Bool? = none,
}

// What's settled once for the whole paste, and then used to read each of its lines.
data Settings { columns: Columns, order: DateOrder, length_unit: Duration, profile: Text }

// `order` is used if the dates don't show theirs. `offset_at` gives the family's offset from UTC.
pub fn read_history(
  text: Str,
  order: DateOrder,
  profile: Str?,
  offset_at: fn(Int) -> Int,
) -> Reading {
  var lines = split_lines(text)
  columns = find_columns(lines.first()?.cells else [])
  if columns.has_header() { _ = lines.remove(0) }
  rows = lines.filter_map(line => line.cells)
  (best_order, is_order_unclear) = choose_order(rows.map(row => when_text(row, columns)), order)
  profiles = by_frequency(rows.map(row => columns.cell(row, :profile)))
  lengths =
    rows.filter(row => not columns.is_overrun_by(row)).map(row => columns.cell(row, :length))
  settings = Settings {
    columns,
    order: best_order,
    length_unit: columns.length_unit else likely_unit(lengths),
    profile: profile else profiles.first() else "",
  }

  var reading = Reading { profiles, is_order_unclear, is_utc: columns.is_utc }
  if lengths.any(it => has_one_colon(it)) {
    reading.is_colon_after_hours = settings.length_unit == 1h
  }

  for line in lines {
    reading.add(line, settings, offset_at) catch fault {
      reading.bad_lines.push(BadLine { number: line.number, text: line.text, fault })
    }
  }

  put_oldest_first(edit reading.viewings, columns.is_short_export())
  reading
}

fn Reading.add(edit self, line: Line, settings: Settings, offset_at: fn(Int) -> Int) {
  columns = settings.columns
  row = line.cells else fail Fault.quotes
  if columns.is_overrun_by(row) { fail Fault.cells }
  viewing = read_viewing(row, settings, offset_at)
  owner = columns.cell(row, :profile)
  if not owner.is_empty() and owner != settings.profile {
    @on_other_profiles += 1
  } else if not columns.cell(row, :extra_kind).is_empty() {
    @extras += 1
  } else {
    @viewings.push(viewing)
  }
}

fn read_viewing(row: [Text], settings: Settings, offset_at: fn(Int) -> Int) -> Viewing {
  columns = settings.columns
  written = read_when(when_text(row, columns), settings.order) else fail Fault.date
  (start, offset) = place_in_time(written, columns.is_utc, offset_at) else fail Fault.date
  title = read_row(title_cells(row, columns), columns.is_series_a_show) else fail Fault.title
  length = columns.cell(row, :length)
  seconds = read_length(length, settings.length_unit)
  if seconds is none and not length.is_empty() { fail Fault.length }
  screen = columns.cell(row, :screen)

  Viewing {
    show: title.show,
    episode: title.episode,
    title: title_to_keep(title),
    screen: if screen.is_empty() { unknown_screen } else { screen },
    start,
    offset,
    seconds,
    has_time: written.second_of_day is not none,
  }
}

fn title_cells(row: [Text], columns: Columns) -> Cells {
  Cells {
    series: columns.cell(row, :series),
    title: columns.cell(row, :title),
    season: if columns.positions.has(:season) { columns.cell(row, :season) } else { none },
    episode: columns.cell(row, :episode),
  }
}

fn when_text(row: [Text], columns: Columns) -> Text {
  "{columns.cell(row, :date)} {columns.cell(row, :time)}".trim()
}

fn by_frequency(names: [Text]) -> List<Text> {
  var counts = Map<Text, Int>()
  for name in names {
    if not name.is_empty() { counts.get_or_insert(name, 0) += 1 }
  }

  counts.keys().sorted_by(name => -(counts.get(name) else 0))
}
