// Turns pasted text into viewings, and accounts for every line that didn't become one.
import csv
import ../rules/viewing { Instant, Ordinal, UtcOffset, Viewing, day, hour, unknown_screen }
import ../titles/cells { Cells, read_row }
import ../titles/corrections { as_meant, title_to_keep }
import ../titles/title { first_reading }
import ./columns { Columns, find_columns }
import ./times { DateOrder, Written, has_one_colon, likely_unit, read_length, read_when }

pub table Fault | reason: Str {
  quotes        | "has a quote that isn't closed"
  cells         | "has more cells than there are headings, so a title may need quotes"
  date          | "has no date that can be read"
  title         | "has no title"
  length        | "has a length that can't be read"
}

pub data BadLine { key number: Int, text: Text, fault: Fault }

pub data Reading {
  viewings: List<Viewing> = [],
  bad_lines: List<BadLine> = [],
  // Trailers and previews, which play by themselves.
  extras: Int = 0,
  // The profiles in the history, the busiest first. Only one of them is read.
  profiles: List<Text> = [],
  on_other_profiles: Int = 0,
  // Whether the dates would make as much sense with the day and the month swapped.
  is_order_unclear: Bool = false,
  is_utc: Bool = false,
  // Whether a length such as 1:30 is read as hours and minutes, if there is one.
  is_colon_after_hours: Bool? = none,
}

data Line { number: Int, text: Text, cells: List<Text>? }

// `order` is used if the dates don't show theirs. `offset_at` gives the family's offset from UTC.
pub fn read_history(
  text: Str,
  order: DateOrder,
  profile: Str?,
  offset_at: fn(Int) -> Int,
) -> Reading {
  var lines = split_lines(text)
  columns = find_columns(lines.first()?.cells else [])
  if columns.has_header() { _ = lines.remove(0) }
  rows = lines.filter_map(line => line.cells)
  (best_order, is_order_unclear) = choose_order(rows.map(row => when_text(row, columns)), order)
  profiles = by_frequency(rows.map(row => columns.cell(row, :profile)))
  wanted: Text = profile else profiles.first() else ""
  lengths =
    rows.filter(row => not columns.is_overrun_by(row)).map(row => columns.cell(row, :length))
  unit = columns.length_unit else likely_unit(lengths)

  var reading = Reading { profiles, is_order_unclear, is_utc: columns.is_utc }
  if lengths.any(it => has_one_colon(it)) { reading.is_colon_after_hours = unit == 1h }
  for line in lines {
    reading.add(line, columns, best_order, unit, wanted, offset_at) catch fault {
      reading.bad_lines.push(BadLine { number: line.number, text: line.text, fault })
    }
  }

  // Most histories begin with the latest. If they give only days, their order is all there is.
  if reading.viewings is [first, .., last]
      and (first.start > last.start or (first.start == last.start and columns.is_short_export())) {
    if columns.is_short_export() or not do_days_count_up(reading.viewings) {
      reading.viewings.reverse()
    } else {
      reading.viewings.sort_by(viewing => viewing.start)
    }
  }

  reading
}

// Whether a series' numbers rise within a day more often than they fall, as they do in a list that
// was kept in order and then sorted by date.
fn do_days_count_up(viewings: [Viewing]) -> Bool {
  var reached = Map<(Instant, Text), (Ordinal, Ordinal)>(), rises = 0
  for viewing in viewings {
    if viewing.has_time { continue }
    title = as_meant(first_reading(viewing))
    episode = title.episode else continue
    key = (viewing.start, title.show)
    code = (episode.season, episode.number else continue)
    if reached.get(key) is some(earlier) and earlier != code {
      rises += if earlier < code { 1 } else { -1 }
    }

    reached[key] = code
  }

  rises > 0
}

fn Reading.add(
  edit self,
  line: Line,
  columns: Columns,
  order: DateOrder,
  length_unit: Duration,
  profile: Str,
  offset_at: fn(Int) -> Int,
) {
  row = line.cells else fail Fault.quotes
  if columns.is_overrun_by(row) { fail Fault.cells }
  viewing = read_viewing(row, columns, order, length_unit, offset_at)
  owner = columns.cell(row, :profile)
  if not owner.is_empty() and owner != profile {
    @on_other_profiles += 1
  } else if not columns.cell(row, :extra_kind).is_empty() {
    @extras += 1
  } else {
    @viewings.push(viewing)
  }
}

// Each line is split by itself, so that a stray quote spoils only its own.
fn split_lines(text: Str) -> List<Line> {
  plain = (text.strip_prefix("\u{feff}") else text).replace("\r\n", "\n").replace("\r", "\n")
  separator = separator_of(plain)
  var lines = List<Line>()
  for index, line in plain.lines() {
    if line.is_blank() { continue }
    lines.push(Line { number: index + 1, text: line, cells: split_cells(line, separator) })
  }

  lines
}

// A header that's recognized settles it, whatever punctuation the titles have.
fn separator_of(text: Str) -> csv.Separator {
  first = text.trim().cut('\n').0.trim()
  separators: [csv.Separator] = [',', '\t', ';', '|']
  by_header =
    separators.first_where(it => find_columns(split_cells(first, it) else []).has_header())
  by_header else csv.guess_separator(text)
}

fn split_cells(line: Str, separator: csv.Separator) -> List<Text>? {
  leniency = csv.Leniency { quotes: :allow_stray, trim_around_quotes: true }
  rows = csv.rows(csv.repair(line, separator, leniency), separator) catch _ { return none }
  rows.first()
}

fn when_text(row: [Text], columns: Columns) -> Text {
  "{columns.cell(row, :date)} {columns.cell(row, :time)}".trim()
}

// Returns the order that reads more of the dates, and whether that was a toss-up that matters.
fn choose_order(dates: [Text], preferred: DateOrder) -> (DateOrder, Bool) {
  month_first = dates.filter_map(text => read_when(text, :month_first))
  day_first = dates.filter_map(text => read_when(text, :day_first))
  if month_first.size == day_first.size { return (preferred, month_first != day_first) }
  (if month_first.size > day_first.size { :month_first } else { :day_first }, false)
}

fn by_frequency(names: [Text]) -> List<Text> {
  var counts = Map<Text, Int>()
  for name in names {
    if not name.is_empty() { counts.get_or_insert(name, 0) += 1 }
  }

  counts.keys().sorted_by(name => -(counts.get(name) else 0))
}

fn read_viewing(
  row: [Text],
  columns: Columns,
  order: DateOrder,
  length_unit: Duration,
  offset_at: fn(Int) -> Int,
) -> Viewing {
  written = read_when(when_text(row, columns), order) else fail Fault.date
  (start, offset) = place_in_time(written, columns.is_utc, offset_at) else fail Fault.date
  title = read_row(title_cells(row, columns), columns.is_series_a_show) else fail Fault.title
  length = columns.cell(row, :length)
  seconds = read_length(length, length_unit)
  if seconds is none and not length.is_empty() { fail Fault.length }
  screen = columns.cell(row, :screen)

  Viewing {
    show: title.show,
    episode: title.episode,
    title: title_to_keep(title),
    screen: if screen.is_empty() { unknown_screen } else { screen },
    start,
    offset,
    seconds,
    has_time: written.second_of_day is not none,
  }
}

fn title_cells(row: [Text], columns: Columns) -> Cells {
  Cells {
    series: columns.cell(row, :series),
    title: columns.cell(row, :title),
    season: if columns.positions.has(:season) { columns.cell(row, :season) } else { none },
    episode: columns.cell(row, :episode),
  }
}

// Overlaps need true instants, and habits need the family's clocks, so a viewing keeps both.
fn place_in_time(
  written: Written,
  is_utc: Bool,
  offset_at: fn(Int) -> Int,
) -> (Instant, UtcOffset)? {
  midnight = written.date.day_number() * day
  seconds = written.second_of_day else return (try Instant.of(midnight + 12 * hour), 0)
  as_written = try Instant.of(midnight + seconds)
  (start, offset) = match written.offset {
    some(ahead) if ahead != 0 => (as_written - ahead, ahead)
    none if not is_utc => {
      // The first offset may be from the wrong side of a change of the clocks.
      ahead = offset_at(as_written - offset_at(as_written))
      (as_written - ahead, ahead)
    }
    else => (as_written, offset_at(as_written))
  }

  (try Instant.of(start), try UtcOffset.of(offset))
}
