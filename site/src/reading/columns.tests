// Writes viewings as a table in many ways, and reads them back.
import ../rules/history { History }
import ../rules/viewing { Viewing }
import ../titles/stages { reread }
import ./paste { read_history }

// Each is 90 minutes.
table LengthStyle | heading: Str            | cell: Str {
  bare            | "Length"                | "90"
  minutes         | "Minutes"               | "90"
  in_mins         | "Duration (mins)"       | "90"
  clock           | "Duration"              | "1:30:00"
  long_clock      | "Duration (hh:mm:ss)"   | "01:30:00"
  min_sec         | "Duration (mm:ss)"      | "90:00"
  hour_min        | "Duration (h:mm)"       | "1:30"
  hours           | "Duration (hours)"      | "1.5"
  hrs             | "Length (hrs)"          | "1:30"
  seconds         | "Seconds"               | "5400"
  s               | "Duration (s)"          | "5400"
  ms              | "Duration (ms)"         | "5400000"
  millis          | "Length (milliseconds)" | "5400000"
}

const seasons: [Str] = [
  "2", "02", "2.0", "S2", "s02", "Season 2", "2nd", "9-1-1 Season 2", "Season 2 Part 1",
  "series 2 - part 3",
]

const episodes: [Str] = ["3", "03", "3.0", "E3", "e03", "Ep. 3", "Episode 3", "S02E03", "2x03"]

data Layout {
  season: Size,
  episode: Size,
  length: LengthStyle,
  // Whether Name and Day are the title and the date, or are beside those, or aren't there.
  is_vague: Bool?,
  // The columns are sorted by these.
  places: [u8; 8],
}

fn Layout.text(self) -> Text {
  var columns: List<(Str, Str)> = [
    (if @is_vague == true { "Day" } else { "Date" }, "2025-03-04 20:15"),
    (if @is_vague == true { "Name" } else { "Title" }, "Docks"),
    ("Season", seasons[@season % seasons.size]),
    ("Episode", episodes[@episode % episodes.size]),
    ("Device", "TV"),
    (@length.heading, @length.cell),
  ]
  if @is_vague == false { columns.extend([("Day", "Tuesday"), ("Name", "Home")]) }
  order = List.filled_by(columns.size, at => at).sorted_by(at => @places[at])
  "{order.map(at => columns[at].0).join(",")}\n{order.map(at => columns[at].1).join(",")}"
}

fn as_shown(text: Str) -> List<Viewing> {
  var history = History()
  _ = history.add(read_history(text, :day_first, none, _ => 0).viewings)
  reread(history)
}

test "a table gives the same viewing, however it's laid out" (layout: Layout) {
  expect as_shown(layout.text()).map(
    it => "{it.start} {it.show} {it.episode?.label() else ""} {it.screen} {it.seconds else 0}"
  ) == ["1741119300 Docks S2 E3 TV 5400"]
}

// The ways to fill in a row, with what's meant by each. A ? is the season, which is 2 if the table
// has a Season column and 1 if not.
table Row         | series: Str     | title: Str                   | episode: Str | meant: Str {
  numbered        | "Docks"         | "Fog"                        | "3"          | "Docks S? E3 Fog"
  named           | "Docks"         | "Fog"                        | ""           | "Docks S? “Fog” Fog"
  named_by_a_year | "Docks"         | "1984"                       | ""           | "Docks S? “1984” 1984"
  in_parts        | "Star: Origins" | "Fog: Part 2"                | "E3"         | "Star: Origins S? E3 Fog: Part 2"
  number_in_title | "Docks"         | "Fog (Episode 3)"            | ""           | "Docks S? E3 Fog"
  number_in_both  | "Docks"         | "Episode 3"                  | "3"          | "Docks S? E3"
  code_in_title   | "Docks"         | "S4E3 Fog"                   | ""           | "Docks S4 E3 Fog"
  in_brackets     | "Docks"         | "Fog (S4E3)"                 | ""           | "Docks S4 E3 Fog"
  whole_brackets  | "Docks"         | "Docks (S4E3) Fog"           | ""           | "Docks S4 E3 Fog"
  whole_book      | "Docks"         | "Docks: Book 4: Part 1: Fog" | ""           | "Docks S4 “Part 1: Fog” Part 1: Fog"
  book_in_series  | "Docks: Book 4" | "Fog"                        | "3"          | "Docks: Book 4 S? E3 Fog"
  no_number       | "Docks"         | "Fog"                        | "Special"    | "Docks S? “Fog” Fog"
  no_title        | "Docks"         | ""                           | "3"          | "Docks S? E3"
  film            | ""              | "Dune: Part Two"             | ""           | "Dune: Part Two"
  no_series       | ""              | "Docks"                      | "3"          | "Docks S? E3"
  whole_code      | "Reef"          | "Docks S4E3"                 | ""           | "Docks S4 E3"
  whole_word      | "Docks"         | "Docks: Season 4: Fog"       | ""           | "Docks S4 “Fog” Fog"
  whole_own_name  | "4"             | "Docks: Docks 4: Fog"        | ""           | "Docks S4 “Fog” Fog"
  number          | "5"             | "Docks"                      | "3"          | "5 S? E3 Docks"
  no_season       | "90210"         | "Fog"                        | "3"          | "90210 S? E3 Fog"
}

fn describe(text: Str) -> List<Text> {
  as_shown(text).map(it => {
    "{it.show} {it.episode?.label() else ""} {it.episode?.name else ""}".trim()
  })
}

test "with both Title and Series, each row is read as it's meant, in any order of the columns" (
  places: [u8; 5],
  is_called_show: Bool,
) {
  (row, has_season) = (each(Row.all), each(false, true))
  var columns: List<(Str, Str)> = [
    ("Date", "2025-03-04"),
    (if is_called_show { "Show" } else { "Series" }, row.series),
    ("Title", row.title),
    ("Episode", row.episode),
  ]
  if has_season { columns.push(("Season", "2")) }
  order = List.filled_by(columns.size, at => at).sorted_by(at => places[at])
  text = "{order.map(at => columns[at].0).join(",")}\n{order.map(at => columns[at].1).join(",")}"
  meant = if row == :number and not has_season and not is_called_show {
    "Docks S5 E3"
  } else {
    row.meant
  }

  expect describe(text) == [meant.replace("?", if has_season { "2" } else { "1" })]
}

test "a Title that gives its series and season is read as if there were no Series column" {
  title = each("Docks S4E3", "Docks 4x03 Fog", "Docks: Season 4: Fog", "Docks: Docks 4: Fog")
  row = "2025-03-04,{each("Docks", "Reef", "4")},{title},{each("", "3", "S4E3")},{each("2", "4")}"
  last = each("Season", "Notes")
  expect describe("Date,Series,Title,Episode,{last}\n{row}")
    == describe("Date,Notes,Title,Episode,{last}\n{row}")
}

type Numeral = Int where 0 <= it <= 12_000

test "under Show, a number is read as any other name is" (number: Numeral) {
  row = "{each("Fog", "Fog (Episode 3)", "S4E3 Fog", "")},{each("", "3", "S4E3", "Special")},2"
  start = "Date,Show,Title,Episode,{each("Season", "Notes")}\n2025-03-04"
  expect describe("{start},{number},{row}")
    == describe("{start},Docks,{row}").map(it => it.replace("Docks", "{number}"))
}

test "a row that an earlier version misread isn't added again" {
  (row, show, season) = each(
    ("Show,Title,Episode\n2025-03-04,1899,The Ship,1", "The Ship", 1899),
    ("Title,Season,Episode\n2025-03-04,Reef,Season 4 Part 2,1", "Reef", 2),
  )
  var history = History()
  _ = history.add(as_shown("2025-03-04,{show} S{season}E1"))
  expect history.add(read_history("Date,{row}", :day_first, none, _ => 0).viewings) == 0
}

// With no heading there's no header. `first` is the seconds that the 1 in 1:30 stands for, if the
// heading says.
table LengthHeading | text: Str             | first: Int? {
  no_header         | ""                    | none
  duration          | "Duration"            | none
  with_a_remark     | "Length (roughly)"    | none
  minutes           | "Minutes"             | 60
  mins              | "Mins"                | 60
  in_minutes        | "Length (in minutes)" | 60
  m                 | "Duration (m)"        | 60
  min_sec           | "Duration (mm:ss)"    | 60
  long_clock        | "Duration (hh:mm:ss)" | 60
  seconds           | "Seconds"             | 60
  hours             | "Duration (hours)"    | 3600
  hour_min          | "Duration (h:mm)"     | 3600
}

table OtherCell | text: Str | is_length: Bool {
  blank         | ""        | false
  unreadable    | "n/a"     | false
  bare          | "2"       | true
  two_colons    | "0:00:45" | true
  in_words      | "2 min"   | true
}

type BeforeColon = Int where 0 <= it <= 6
type AfterColon = Int where 1 <= it <= 59
type Clocks = List<(BeforeColon, AfterColon)> where it.size <= 4

test "a length with one colon goes by its heading, or else by all the lengths in the paste" (
  clocks: Clocks,
  other: OtherCell?,
) {
  heading = each(LengthHeading.all)
  cells = clocks.map(((a, b)) => "{a}:{b.zero_pad(2)}") + ["{other?.text else ""}"]
  header = if heading == :no_header { "" } else { "Date,Title,Screen,{heading.text}\n" }
  text = header + cells.map(cell => "2025-03-04 20:00,Dune,TV,{cell}").join("\n")
  are_all_short = clocks.all(it => it.0 < 6) and not (other?.is_length else false)
  first = heading.first else if are_all_short { 3600 } else { 60 }
  reading = read_history(text, :day_first, none, _ => 0)
  expect reading.viewings[..clocks.size].map(it => Int(it.seconds else 0))
    == clocks.map(((a, b)) => a * first + b * first / 60)
  expect reading.is_colon_after_hours == if clocks.is_empty() { none } else { some(first == 3600) }
}
