// Turns pasted text into viewings, and accounts for every line that didn't become one.
import csv
import ../rules/viewing {
  Episode, Instant, Length, Ordinal, UtcOffset, Viewing, day, hour, unknown_screen,
}
import ../titles/corrections { as_meant, read_pasted, title_to_keep }
import ../titles/frozen { episode_of, gives_season, tidy }
import ../titles/title { Title, first_reading }
import ./columns { Columns, find_columns }
import ./pattern { find_after_space, first_number, match_whole }
import ./times { DateOrder, Written, has_one_colon, likely_unit, read_length, read_when }

pub table Fault | reason: Str {
  quotes        | "has a quote that isn't closed"
  cells         | "has more cells than there are headings, so a title may need quotes"
  date          | "has no date that can be read"
  title         | "has no title"
  length        | "has a length that can't be read"
}

pub data BadLine { key number: Int, text: Text, fault: Fault }

pub data Reading {
  viewings: List<Viewing> = [],
  bad_lines: List<BadLine> = [],
  // Trailers and previews, which play by themselves.
  extras: Int = 0,
  // The profiles in the history, the busiest first. Only one of them is read.
  profiles: List<Text> = [],
  on_other_profiles: Int = 0,
  // Whether the dates would make as much sense with the day and the month swapped.
  is_order_unclear: Bool = false,
  is_utc: Bool = false,
  // Whether a length such as 1:30 is read as hours and minutes, if there is one.
  is_colon_after_hours: Bool? = none,
}

data Line { number: Int, text: Text, cells: List<Text>? }

// `order` is used if the dates don't show theirs. `offset_at` gives the family's offset from UTC.
pub fn read_history(
  text: Str,
  order: DateOrder,
  profile: Str?,
  offset_at: fn(Int) -> Int,
) -> Reading {
  var lines = split_lines(text)
  columns = find_columns(lines.first()?.cells else [])
  if columns.has_header() { _ = lines.remove(0) }
  rows = lines.filter_map(line => line.cells)
  (best_order, is_order_unclear) = choose_order(rows.map(row => when_text(row, columns)), order)
  profiles = by_frequency(rows.map(row => columns.cell(row, :profile)))
  wanted: Text = profile else profiles.first() else ""
  lengths =
    rows.filter(row => not columns.is_overrun_by(row)).map(row => columns.cell(row, :length))
  unit = columns.length_unit else likely_unit(lengths)

  var reading = Reading { profiles, is_order_unclear, is_utc: columns.is_utc }
  if lengths.any(it => has_one_colon(it)) { reading.is_colon_after_hours = unit == 1h }
  for line in lines {
    reading.add(line, columns, best_order, unit, wanted, offset_at) catch fault {
      reading.bad_lines.push(BadLine { number: line.number, text: line.text, fault })
    }
  }

  // Most histories begin with the latest. If they give only days, their order is all there is.
  if reading.viewings is [first, .., last]
      and (first.start > last.start or (first.start == last.start and columns.is_short_export())) {
    if columns.is_short_export() or not do_days_count_up(reading.viewings) {
      reading.viewings.reverse()
    } else {
      reading.viewings.sort_by(viewing => viewing.start)
    }
  }

  reading
}

// Whether a series' numbers rise within a day more often than they fall, as they do in a list that
// was kept in order and then sorted by date.
fn do_days_count_up(viewings: [Viewing]) -> Bool {
  var reached = Map<(Instant, Text), (Ordinal, Ordinal)>(), rises = 0
  for viewing in viewings {
    if viewing.has_time { continue }
    title = as_meant(first_reading(viewing))
    episode = title.episode else continue
    key = (viewing.start, title.show)
    code = (episode.season, episode.number else continue)
    if reached.get(key) is some(earlier) and earlier != code {
      rises += if earlier < code { 1 } else { -1 }
    }

    reached[key] = code
  }

  rises > 0
}

fn Reading.add(
  edit self,
  line: Line,
  columns: Columns,
  order: DateOrder,
  length_unit: Duration,
  profile: Str,
  offset_at: fn(Int) -> Int,
) {
  row = line.cells else fail Fault.quotes
  if columns.is_overrun_by(row) { fail Fault.cells }
  viewing = read_viewing(row, columns, order, length_unit, offset_at)
  owner = columns.cell(row, :profile)
  if not owner.is_empty() and owner != profile {
    @on_other_profiles += 1
  } else if not columns.cell(row, :extra_kind).is_empty() {
    @extras += 1
  } else {
    @viewings.push(viewing)
  }
}

// Each line is split by itself, so that a stray quote spoils only its own.
fn split_lines(text: Str) -> List<Line> {
  plain = (text.strip_prefix("\u{feff}") else text).replace("\r\n", "\n").replace("\r", "\n")
  separator = separator_of(plain)
  var lines = List<Line>()
  for index, line in plain.lines() {
    if line.is_blank() { continue }
    lines.push(Line { number: index + 1, text: line, cells: split_cells(line, separator) })
  }

  lines
}

// A header that's recognized settles it, whatever punctuation the titles have.
fn separator_of(text: Str) -> csv.Separator {
  first = text.trim().cut('\n').0.trim()
  separators: [csv.Separator] = [',', '\t', ';', '|']
  by_header =
    separators.first_where(it => find_columns(split_cells(first, it) else []).has_header())
  by_header else csv.guess_separator(text)
}

fn split_cells(line: Str, separator: csv.Separator) -> List<Text>? {
  leniency = csv.Leniency { quotes: :allow_stray, trim_around_quotes: true }
  rows = csv.rows(csv.repair(line, separator, leniency), separator) catch _ { return none }
  rows.first()
}

fn when_text(row: [Text], columns: Columns) -> Text {
  "{columns.cell(row, :date)} {columns.cell(row, :time)}".trim()
}

// Returns the order that reads more of the dates, and whether that was a toss-up that matters.
fn choose_order(dates: [Text], preferred: DateOrder) -> (DateOrder, Bool) {
  month_first = dates.filter_map(text => read_when(text, :month_first))
  day_first = dates.filter_map(text => read_when(text, :day_first))
  if month_first.size == day_first.size { return (preferred, month_first != day_first) }
  (if month_first.size > day_first.size { :month_first } else { :day_first }, false)
}

fn by_frequency(names: [Text]) -> List<Text> {
  var counts = Map<Text, Int>()
  for name in names {
    if not name.is_empty() { counts.get_or_insert(name, 0) += 1 }
  }

  counts.keys().sorted_by(name => -(counts.get(name) else 0))
}

fn read_viewing(
  row: [Text],
  columns: Columns,
  order: DateOrder,
  length_unit: Duration,
  offset_at: fn(Int) -> Int,
) -> Viewing {
  written = read_when(when_text(row, columns), order) else fail Fault.date
  (start, offset) = place_in_time(written, columns.is_utc, offset_at) else fail Fault.date
  title = title_of(row, columns) else fail Fault.title
  length = columns.cell(row, :length)
  seconds = read_length(length, length_unit)
  if seconds is none and not length.is_empty() { fail Fault.length }
  screen = columns.cell(row, :screen)

  Viewing {
    show: title.show,
    episode: title.episode,
    title: title_to_keep(title),
    screen: if screen.is_empty() { unknown_screen } else { screen },
    start,
    offset,
    seconds,
    has_time: written.second_of_day is not none,
  }
}

// Overlaps need true instants, and habits need the family's clocks, so a viewing keeps both.
fn place_in_time(
  written: Written,
  is_utc: Bool,
  offset_at: fn(Int) -> Int,
) -> (Instant, UtcOffset)? {
  midnight = written.date.day_number() * day
  seconds = written.second_of_day else return (try Instant.of(midnight + 12 * hour), 0)
  as_written = try Instant.of(midnight + seconds)
  (start, offset) = match written.offset {
    some(ahead) if ahead != 0 => (as_written - ahead, ahead)
    none if not is_utc => {
      // The first offset may be from the wrong side of a change of the clocks.
      ahead = offset_at(as_written - offset_at(as_written))
      (as_written - ahead, ahead)
    }
    else => (as_written, offset_at(as_written))
  }

  (try Instant.of(start), try UtcOffset.of(offset))
}

// Some histories give the series, the season and the episode in columns of their own.
fn title_of(row: [Text], columns: Columns) -> Title? {
  (series, title) = (columns.cell(row, :series), columns.cell(row, :title))
  episode = columns.cell(row, :episode)
  season: Text? = if columns.positions.has(:season) { columns.cell(row, :season) } else { none }

  // A row is still known by how earlier versions read it, so that it isn't added over again.
  earlier = from_cells(series, title, season, episode)
  whole_season = season.map(it => without_part(it))
  is_named_by_number = columns.is_series_a_show and is_season_number(series)
  if whole_season == season and not is_named_by_number { return earlier }
  meant =
    try from_cells(series, title, whole_season, episode, may_be_season: not is_named_by_number)
  if meant == earlier { meant } else { Title { ..(earlier else meant), whole: meant.written() } }
}

// "Season 4 Part 2" is season 4.
fn without_part(season: Str) -> Text {
  part = find_after_space(season.lower_ascii(), "part #") else return season
  before = tidy(season[..part.start])
  if first_number(before) is none { season } else { before }
}

fn from_cells(
  series: Str,
  title: Str,
  season: Str?,
  episode: Str,
  may_be_season: Bool = true,
) -> Title? {
  meant = try with_series(series, title, season, episode, may_be_season)

  // Where Series and the numbers say which episode it is, they're all of the first reading, so that
  // a row is known whether or not its Title was read when it was saved.
  first = with_cells(series, season, episode) else return meant
  (some(brief), some(full)) = (first.episode, meant.episode) else return meant
  is_same = meant.show.starts_with(first.show) and full == Episode { ..brief, name: full.name }
  if first == meant or not is_same or full.number is none { return meant }
  Title { ..first, whole: meant.written() }
}

fn with_series(series: Str, title: Str, season: Str?, episode: Str, may_be_season: Bool) -> Title? {
  if series.is_empty() or gives_season(title) { return with_cells(title, season, episode) }
  if may_be_season and season is none and is_season_number(series) {
    return with_cells(title, series, episode)
  }

  untitled = try with_cells(series, season, episode)
  if title.is_empty() { return untitled }
  named = episode_of(series, season_number(season else ""), title) else return untitled
  if not episode.is_empty() and untitled.episode is some(numbered) and numbered.number is not none {
    return Title {
      show: untitled.show,
      episode: Episode { ..numbered, name: named.episode?.name else "" },
    }
  }

  named
}

// `season` is none if there's no such column.
fn with_cells(title: Str, season: Str?, episode: Str) -> Title? {
  if title.is_empty() { return none }
  if episode.is_empty() { return read_pasted(title) }
  coded = read_pasted("{title} {episode}")
  if coded.episode is not none and season is none { return coded }
  name = episode_number(episode).map(number => "Episode {number}") else episode
  read_pasted("{title}: Season {season_number(season else "")}: {name}")
}

fn is_season_number(cell: Str) -> Bool {
  numbers = match_whole(cell, "#") else match_whole(cell, "#.0") else return false
  Ordinal.of(numbers[0]) is not none
}

// With no number, as in "Limited Series", there's only one season.
fn season_number(cell: Str) -> Int {
  if cell.lower_ascii() is "special" | "specials" { return 0 }
  cell.words().list().last()?.to_int() else first_number(cell) else 1
}

// It's none if the cell has the episode's name.
fn episode_number(cell: Str) -> Int? {
  forms: [Str] = ["#", "#.0", "e #", "ep #", "s# e#", "#x#"]
  forms.filter_map(form => match_whole(cell.lower_ascii(), form)?.last()).first()
}
