// Writes one viewing as a table in many ways, and reads it back.
import ./paste { read_history }

// Each is 90 minutes.
table LengthStyle | heading: Str            | cell: Str {
  bare            | "Length"                | "90"
  minutes         | "Minutes"               | "90"
  in_mins         | "Duration (mins)"       | "90"
  clock           | "Duration"              | "1:30:00"
  long_clock      | "Duration (hh:mm:ss)"   | "01:30:00"
  min_sec         | "Duration (mm:ss)"      | "90:00"
  hour_min        | "Duration (h:mm)"       | "1:30"
  hours           | "Duration (hours)"      | "1.5"
  hrs             | "Length (hrs)"          | "1:30"
  seconds         | "Seconds"               | "5400"
  s               | "Duration (s)"          | "5400"
  ms              | "Duration (ms)"         | "5400000"
  millis          | "Length (milliseconds)" | "5400000"
}

const seasons: [Str] = ["2", "02", "2.0", "S2", "s02", "Season 2", "2nd", "9-1-1 Season 2"]
const episodes: [Str] = ["3", "03", "3.0", "E3", "e03", "Ep. 3", "Episode 3", "S02E03", "2x03"]

data Layout {
  season: Size,
  episode: Size,
  length: LengthStyle,
  // Whether Name and Day are the title and the date, or are beside those, or aren't there.
  is_vague: Bool?,
  // The columns are sorted by these.
  places: [u8; 8],
}

fn Layout.text(self) -> Text {
  var columns: List<(Str, Str)> = [
    (if @is_vague == true { "Day" } else { "Date" }, "2025-03-04 20:15"),
    (if @is_vague == true { "Name" } else { "Title" }, "Docks"),
    ("Season", seasons[@season % seasons.size]),
    ("Episode", episodes[@episode % episodes.size]),
    ("Device", "TV"),
    (@length.heading, @length.cell),
  ]
  if @is_vague == false { columns.extend([("Day", "Tuesday"), ("Name", "Home")]) }
  order = List.filled_by(columns.size, at => at).sorted_by(at => @places[at])
  "{order.map(at => columns[at].0).join(",")}\n{order.map(at => columns[at].1).join(",")}"
}

test "a table gives the same viewing, however it's laid out" (layout: Layout) {
  expect read_history(layout.text(), :day_first, none, _ => 0).viewings.map(
    it => "{it.start} {it.show} {it.episode?.label() else ""} {it.screen} {it.seconds else 0}"
  ) == ["1741119300 Docks S2 E3 TV 5400"]
}
