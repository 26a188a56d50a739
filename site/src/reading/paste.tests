import time
import ../rules/viewing { hour }

fn read(text: Str, order: DateOrder = :month_first, profile: Str? = none) -> Reading {
  read_history(text, order, profile, _ => -5 * hour)
}

fn describe(viewing: Viewing) -> Text {
  clock = time.TimeOfDay.from_ms_since_midnight(viewing.second_of_day() * 1000)
  label = viewing.episode?.label() else "film"
  "{viewing.date()} {clock} {viewing.show} {label} on {viewing.screen} for {viewing.seconds else 0}"
}

const netflix = """
  Profile Name,Start Time,Duration,Attributes,Title,Supplemental Video Type,Device Type,Bookmark
  Home,2025-03-05 01:15:00,00:42:10,,"Docks: Season 2: Rain, Again (Episode 3)",,Sony TV,00:42:10
  Home,2025-03-05 01:14:00,00:00:20,,Docks_hook_1,HOOK,Sony TV,00:00:20
  Gran,2025-03-04 15:00:00,01:30:00,,Roses,,iPad,01:30:00
  """

test "Netflix's full export is in UTC, and has trailers and other profiles" {
  reading = read(netflix)
  expect reading.viewings.map(describe) == ["2025-03-04 20:15:00 Docks S2 E3 on Sony TV for 2530"]
  expect (reading.extras, reading.on_other_profiles, reading.profiles) == (1, 1, ["Home", "Gran"])
  expect read(netflix, profile: "Gran").viewings.map(viewing => viewing.show) == ["Roses"]
}

test "Netflix's short export has only days, and the latest comes first" {
  reading = read(
    "\u{feff}Title,Date\r\n\"D: Season 1: C\",1/14/25\r\nD: Season 1: B,1/2/25\r\nD: Season 1: A,1/2/25"
  )
  expect reading.viewings.map(it => "{it.date()} {it.episode?.name else ""}")
    == ["2025-01-02 A", "2025-01-02 B", "2025-01-14 C"]
  expect reading.viewings.all(it => not it.has_time and it.screen == unknown_screen)
  expect not reading.is_order_unclear
}

test "lines with no header are when, title, screen and minutes" {
  separator = each(", ", "\t", " | ", ";")
  reading = read(["2025-03-04 20:15", "Docks S2E3", "TV", "42"].join(separator))
  expect reading.viewings.map(describe) == ["2025-03-04 20:15:00 Docks S2 E3 on TV for 2520"]
}

test "a spreadsheet may have columns for the time, the season and the episode" {
  reading = read(
    "Show\tSeason\tEpisode\tDate\tTime\tDuration (seconds)\nDocks\t2\t3\t3/4/25\t8:15 PM\t90",
    order: :day_first,
  )
  expect reading.viewings.map(describe)
    == ["2025-04-03 20:15:00 Docks S2 E3 on Unknown screen for 90"]
  expect reading.is_order_unclear
  expect read("show,episode,date\nDocks,S2E3,2025-03-04").viewings[0].episode?.label() == "S2 E3"
}

test "one date that can only be read one way decides the order for all" {
  expect read("3/4/25,A\n13/4/25,B").viewings.map(it => "{it.date()}")
    == ["2025-04-03", "2025-04-13"]
}

test "a bad line is reported by its number, and doesn't spoil the next" {
  reading =
    read("2025-03-04,\"A\n\nsoon,B\n2025-03-04,\n2025-03-04,C,TV,ages\n1900-01-01,D\n2025-03-04,E")
  expect reading.bad_lines.map(line => (line.number, line.fault))
    == [(1, :quotes), (3, :date), (4, :title), (5, :length), (6, :date)]
  expect reading.viewings.map(viewing => viewing.show) == ["E"]
}

test "times on each side of a change of the clocks are the right distance apart" {
  // Clocks in Paris went from 2:00 to 3:00 at this instant.
  change = 1_743_296_400
  text = "2025-03-30 01:50,A\n2025-03-30 03:05,B"
  viewings =
    read_history(text, :day_first, none, at => if at < change { hour } else { 2 * hour }).viewings
  expect viewings[1].start - viewings[0].start == 15 * 60
}

test "every line is accounted for" (cells: List<List<Text>>) {
  text = "date,title\n{cells.map(row => row.join(",")).join("\n")}"
  reading = read(text)
  lines = text.lines().sum(line => line.split('\r').list().count(part => not part.is_blank()))
  expect reading.viewings.size + reading.bad_lines.size == lines - 1
}

test "a time with its own offset keeps its clock, and gets its true instant" {
  viewings = read("2025-03-04T20:00:00+01:00,A\n2025-03-04T19:00:00Z,B").viewings
  expect viewings[0].start == viewings[1].start
  expect viewings.map(viewing => viewing.second_of_day() / hour) == [20, 14]
}

test "the header's separator wins over one that the other lines have more of" {
  expect read("date,title\n;\n;").bad_lines.map(line => line.number) == [2, 3]
}

type Day = Int where 19_000 <= it <= 22_000
type SecondOfDay = Int where 0 <= it < 86_400
type Seconds = Int where 1 <= it < 86_400
type Style = iso | day_first_local | twelve_hour | utc_column

fn clock_text(seconds: Int) -> Text {
  "{(seconds / 3600).zero_pad(2)}:{(seconds / 60 % 60).zero_pad(2)}:{(seconds % 60).zero_pad(2)}"
}

// The rule about two screens is only as good as these three.
test "a line's start, length and screen are read as they were written" (
  on_day: Day,
  second: SecondOfDay,
  length: Seconds?,
  style: Style,
) {
  date = time.Date.from_day_number(on_day)
  (hours, clock) = (second / 3600, clock_text(second))
  when = match style {
    :iso | :utc_column => "{date} {clock}"
    :day_first_local => "{date.day}/{date.month}/{date.year} {clock}"
    :twelve_hour =>
      "{date} {(hours + 11) % 12 + 1}{clock[2..]} {if hours < 12 { "AM" } else { "PM" }}"
  }

  header = if style == :utc_column {
    "Profile Name,Start Time,Duration,Title,Supplemental Video Type,Device Type"
  } else {
    "Profile,Date,Duration,Title,Notes,Screen"
  }

  row = "Home,{when},{length.map(it => clock_text(it)) else ""},Docks S1E2,,Ana's phone"
  behind_utc = if style == :utc_column { 0 } else { 5 * 3600 }
  expect read("{header}\n{row}", order: :day_first).viewings is [viewing]
    and viewing.has_time
    and viewing.start == on_day * 86_400 + second + behind_utc
    and viewing.seconds == length
    and viewing.screen == "Ana's phone"
}

test "a column of names isn't taken for the titles, nor one of weekdays for the dates" {
  expect read("Day,Date,Name,Title\nTue,2025-03-04,Home,Docks S2E3").viewings.map(describe)
    == ["2025-03-04 12:00:00 Docks S2 E3 on Unknown screen for 0"]
}

test "Series names the series beside Title, but doesn't displace Name" {
  text = each("Date,Name,Series\n2025-03-04,Docks,2", "Date,Series,Title\n2025-03-04,Docks,Rain")
  expect read(text).viewings.map(it => it.show) == ["Docks"]
}

test "a length is in the unit that its heading gives" {
  expect read("Date,Title,Duration (hours)\n2025-03-04,A,1.5").viewings[0].seconds == 5400
}

test "a season and an episode in columns of their own may have their letters" {
  reading = read("Date,Show,Season,Episode\n2025-03-04,Docks,S1,E8\n2025-03-05,Docks,S2,E1")
  expect reading.viewings.map(it => it.episode?.label() else "") == ["S1 E8", "S2 E1"]
}

test "a special isn't taken for an episode of the first season" {
  reading = read("Date,Show,Season,Episode\n2025-03-04,A,Specials,1\n2025-03-05,B,Miniseries,1")
  expect reading.viewings.map(it => it.episode?.label() else "") == ["S0 E1", "S1 E1"]
}

test "a file whose lines end as an old Mac's do is read to its end" {
  expect read("2025-03-01,A\r2025-03-02,B\r2025-03-03,C").viewings.map(it => it.show)
    == ["A", "B", "C"]
}

test "a title's own comma doesn't make the rest of it a screen" {
  reading = read("Date,Title,Screen\n2025-03-01,Love, Death & Robots S1E1,TV\n2025-03-02,B,TV,,")
  expect reading.viewings.map(it => it.show) == ["B"]
  expect reading.bad_lines.map(line => line.number) == [2]
}

type LineEnd = lf | cr_lf | cr
data Row { has_comma: Bool, is_quoted: Bool, end: LineEnd }

test "each row is read whole or reported, however it ends" (rows: List<Row>, header_end: LineEnd) {
  var text = "Date,Title,Screen{ending(header_end)}", whole = List<Text>(), broken = List<Int>()
  for index, row in rows {
    title = if row.has_comma { "Rain, Again {index}" } else { "Rain {index}" }
    cell = if row.is_quoted { "\"{title}\"" } else { title }
    text.add("2025-03-04 20:00,{cell},TV{ending(row.end)}")
    if row.has_comma and not row.is_quoted { broken.push(index + 2) } else { whole.push(title) }
  }

  reading = read(text)
  expect reading.viewings.map(it => it.show) == whole
    and reading.viewings.all(it => it.screen == "TV")
  expect reading.bad_lines.map(line => line.number) == broken
}

table ending(end: LineEnd) -> Str {
  :lf    => "\n"
  :cr_lf => "\r\n"
  :cr    => "\r"
}

test "a short export of a single day has the latest first too" {
  reading = read("Title,Date\nD: Season 1: B,1/2/25\nD: Season 1: A,1/2/25")
  expect reading.viewings.map(it => it.episode?.name else "") == ["A", "B"]
}

type Pause = Int where 0 <= it <= 1

test "Netflix's short export and a list by days are both read in the order of watching" (
  pauses: List<Pause>,
) {
  names = List.filled_by(pauses.size, i => "Film {i}")
  dates = List.filled_by(
    pauses.size,
    i => time.Date.from_day_number(20_000 + pauses[..i].sum(it => Int(it))),
  )
  latest_first = List.filled_by(names.size, i => "{names[i]},{dates[i]}").reversed()
  oldest_first = List.filled_by(names.size, i => "{dates[i]},{names[i]}")
  expect read("Title,Date\n{latest_first.join("\n")}").viewings.map(it => it.show) == names
  expect read("Date,Title\n{oldest_first.join("\n")}").viewings.map(it => it.show) == names
}

test "numbered episodes are read in order, whichever way the days run and the lines within them" (
  pauses: List<Pause>,
) {
  var days: List<List<Text>> = [[]]
  for at, pause in pauses + [Pause(1)] {
    if pause == 1 { days.push([]) }
    date = time.Date.from_day_number(20_000 + days.size)
    for show in ["Docks", "Reef"] {
      days[days.size - 1].push("{date},{show} S{1 + at / 4}E{1 + at % 4}")
    }
  }

  lines = match each("oldest first", "newest first", "newest day first") {
    "oldest first" => days.flat_map(it => it)
    "newest first" => days.flat_map(it => it).reversed()
    else => days.reversed().flat_map(it => it)
  }

  docks = read(lines.join("\n")).viewings.filter(it => it.show == "Docks")
  if docks[0].start != docks[docks.size - 1].start {
    expect docks.map(it => it.episode?.label() else "")
      == List.filled_by(docks.size, at => "S{1 + at / 4} E{1 + at % 4}")
  }
}
