import json
import unicode
import ../reading/paste { read_history }

fn add(edit history: History, rows: [Text]) -> Int {
  history.add(read_history(rows.join("\n"), :day_first, none, _ => 0).viewings)
}

fn describe(viewing: Viewing) -> Text {
  episode = viewing.episode else return "film: {viewing.show}"
  "{viewing.show} | {episode.season} | {episode.number else 0} | {episode.name}"
}

fn as_shown(history: History) -> List<Text> { reread(history).map(describe) }

table Name | parts: [Str] {
  docks    | ["Docks"]
  origins  | ["Star", "Origins"]
}

table Middle | parts: [Str] {
  nothing    | []
  harbor     | ["Harbor Arc"]
  storm      | ["Storm Arc"]
  inner      | ["Harbor Arc", "Tides"]
}

type Few = Int where 1 <= it <= 4
type Season = by_word | by_name

data Line {
  name: Name,
  middle: Middle,
  tale: Few,
  is_numbered: Bool,
  has_time: Bool,
  season: Season?,
}

// The model is slow, and a few dozen lines are enough to share every beginning.
type Lines = List<Line> where it.size <= 40
type Pastes = List<(Line, Bool)> where it.size <= 40

// What's between the title's colons.
fn Line.parts(self) -> List<Text> {
  season: List<Text> = match @season {
    some(:by_word) => ["Season 2"]
    some(:by_name) => ["{@name.parts.join(": ")} 2"]
    none => []
  }

  @name.parts.map(it => "{it}") + season + @middle.parts.map(it => "{it}") + ["Tale {@tale}"]
}

fn Line.title(self) -> Text {
  @parts().join(": ") + (if @is_numbered { " (Episode {@tale})" } else { "" })
}

fn Line.gives_season(self) -> Bool { @season is not none }

fn Line.may_be_shared(self) -> Bool { not @gives_season() and (@is_numbered or not @has_time) }

// README.md's rules, worked from the parts that a title was made of.
fn expected(lines: [Line]) -> List<Text> {
  numbered = lines.filter(it => it.is_numbered).map(it => read_as(it, it.tale, lines))
  lines.map(line => {
    with_number = read_as(line, line.tale, lines)
    if numbered.has(with_number) { with_number } else { read_as(line, 0, lines) }
  })
}

fn read_as(line: Line, number: Int, lines: [Line]) -> Text {
  parts = line.parts()
  if line.gives_season() {
    name = parts[line.name.parts.size + 1..].join(": ")
    return "{line.name.parts.join(": ")} | 2 | {number} | {name}"
  }

  for size in reverse 1..parts.size {
    sharers = lines.filter(
      it => it.may_be_shared() and it.parts().size > size and it.parts()[..size] == parts[..size]
    )
    is_shared = line.may_be_shared() and Set.of(sharers.map(it => it.title())).size >= 3
    if is_shared or (size == 1 and line.is_numbered) {
      return "{parts[..size].join(": ")} | 1 | {number} | {parts[size..].join(": ")}"
    }
  }

  "film: {line.title()}"
}

// Each is in a year of its own.
fn rows_of(lines: [Line]) -> List<Text> {
  List.filled_by(
    lines.size,
    i => "{2000 + i}-03-01{if lines[i].has_time { " 20:00" } else { "" }},{lines[i].title()}",
  )
}

test "titles are read by the rules, however they're pasted" (drawn: Pastes) {
  lines = drawn.map(it => it.0)
  rows = rows_of(lines)
  var history = History(), pasted = 0
  for at, (_, ends_paste) in drawn {
    if not ends_paste and at + 1 < rows.size { continue }
    expect add(edit history, rows[pasted..at + 1]) == at + 1 - pasted
    pasted = at + 1
    expect as_shown(history) == expected(lines[..pasted])
  }

  expect add(edit history, rows) == 0
}

fn by_day(titles: [Str]) -> List<Text> {
  List.filled_by(titles.size, i => "{2000 + i}-03-01,{titles[i]}")
}

fn read_all(titles: [Str]) -> List<Text> {
  var history = History()
  _ = add(edit history, by_day(titles))
  as_shown(history)
}

test "a series' own name and a number is that season, whatever the episode is called" {
  expect read_all(["Docks: DOCKS 12: Episode 3"]) == ["Docks | 12 | 3 | "]
  expect read_all(["Docks: Docks 2: Part 1: Rain"]) == ["Docks | 2 | 0 | Part 1: Rain"]
  expect read_all(["Docks: Docks 2: 4x4 (Episode 1)"]) == ["Docks | 2 | 1 | 4x4"]
  expect read_all(["Apollo 1: Apollo 1 3: Rain"]) == ["Apollo 1 | 3 | 0 | Rain"]
}

test "it has to be the whole name and only a number, between colons" {
  title = each(
    "Cars: Cars 2",
    "Cars: Cars 2:",
    "Cars: Cars -2: Rain",
    "Cars: Cars 2 Go: Rain",
    "Cars: Vans 2: Rain",
    "Apollo 1: Apollo 13: Rain",
    "Cars: Cars 10000: Rain",
    ": 2: Rain",
  )
  expect read_all([title]) == ["film: {title}"]
  expect read_all(["Docks: Docks 2 (Episode 5)"]) == ["Docks | 1 | 5 | Docks 2"]
}

test "a title goes to the longest beginning that three share" {
  expect read_all([
    "D: Arc: A", "D: Arc: B", "d: ARC: Episode 3", "D: Other: A", "D: Other: B", "D",
  ])
    == [
      "D: Arc | 1 | 0 | A", "D: Arc | 1 | 0 | B", "d: ARC | 1 | 3 | ", "D | 1 | 0 | Other: A",
      "D | 1 | 0 | Other: B", "film: D",
    ]
}

test "a repeat, a title with a season and one that names no episode don't make up the three" {
  third = each("D: A", "d: a", "D: Season 1: C", "D: C S1E3", "D: D 2: C", "D", "D:", "Dx: C")
  expect read_all(["D: A", "D: B", third])[..2] == ["film: D: A", "film: D: B"]
}

test "a story in three parts stays in the season that its titles give" {
  titles = List.filled_by(3, i => "D: Season 1: Storm: Part {i + 1} (Episode {i + 1})")
  expect read_all(titles.map(it => it[..])).all(it => it.starts_with("D | 1 |"))
}

type Two = Int where 1 <= it <= 2
data Named { show: Two, season: Two, name: Two, number: Two?, is_in_capitals: Bool }

test "an episode with no number is the numbered one of its season with its name, if just one has" (
  drawn: List<Named>,
) {
  titles = drawn.map(it => {
    number = it.number.map(n => " (Episode {n})") else ""
    title = "Show {it.show}: Season {it.season}: Café {it.name}{number}"
    if it.is_in_capitals { unicode.upper(title) } else { title }
  })

  var history = History()
  _ = add(edit history, by_day(titles.map(it => it[..])))
  expect reread(history).map(it => it.episode?.number else 0) == drawn.map(it => {
    namesakes =
      drawn.filter(other => (other.show, other.season, other.name) == (it.show, it.season, it.name))
    numbers = Set.of(namesakes.filter_map(other => other.number)).keys()
    Int(it.number else if numbers is [only] { only } else { return 0 })
  })
}

test "titles with thousands of colons are read without a long wait" {
  beginning = "a:".repeat(20_000)
  expect read_all(["{beginning}x", "{beginning}y", "{beginning}z"]).map(it => it.cut('|').1 else "")
    == [" 1 | 0 | x", " 1 | 0 | y", " 1 | 0 | z"]
}

test "whatever the titles, each still has a name" (pieces: List<List<Text>>) {
  var history = History()
  _ = add(edit history, pieces.map(it => "2025-03-01,{it.join(":")}"))
  expect reread(history).all(viewing => not viewing.show.is_empty())
}

// The history as it was saved before titles were. The two fields for them are renamed, and so
// skipped.
fn saved_earlier(rows: [Text]) -> History {
  var history = History()
  _ = add(edit history, rows)
  json.decode<History>(json.encode(history).replace(`"title`, `"unknown`))
}

test "a history that was saved earlier is read by the same rules" (drawn: Lines, cut: Size) {
  // With this, two titles have one number, which shows that they weren't in a "Season 1".
  rival = Line {
    name: :docks,
    middle: :nothing,
    tale: 1,
    is_numbered: true,
    has_time: true,
    season: none,
  }

  lines = [rival, Line { ..rival, middle: :storm }] + drawn
  (rows, saved) = (rows_of(lines), 2 + cut % (drawn.size + 1))
  var history = saved_earlier(rows[..saved])
  expect as_shown(history) == expected(lines[..saved])
  expect add(edit history, rows) == rows.size - saved
  expect as_shown(history) == expected(lines)
}

test "a saved title is read as it would be if it were pasted now" {
  titles: List<Str> = each(
    ["D: Arc: Episode 1", "D: Arc: Episode 2", "D: Arc: Episode 3"],
    ["D: Arc: Episode 1: A", "D: Arc: Episode 2: B", "D: Arc: Episode 3: C"],
    ["D: Season 1: Episode 1", "D: D 2: Episode 1", "D: D 2: Episode 2"],
    ["D: Season 1: Episode 1", "D: D 2: Episode 1"],
    ["D: D 2: Part 1: Rain", "D: D 2: Part 2: Fog (Episode 2)", "D: D 2 (Episode 5)"],
    ["D: Episode 1", "D: B (Episode 2)", "D: Finale"],
    ["D: Season 1: A: x", "D: Season 1: A: y", "D: Season 1: A: z", "D: The Film"],
    ["D: Season 1: Pilot (Episode 1)", "D: Season 1: Part 2: Fog (Episode 2)"],
    [
      "D: Season 1: Pilot (Episode 1)", "D: Season 1: Storm: I (Episode 2)",
      "D: Season 1: Storm: II (Episode 3)", "D: Season 1: Storm: III (Episode 4)",
      "D: D 2: Rain (Episode 1)",
    ],
  )
  expect as_shown(saved_earlier(by_day(titles))) == read_all(titles)
}

test "a saved episode that's watched again is still one title" {
  titles: List<Str> = ["D: Arc: A (Episode 1)", "D: Arc: A (Episode 2)", "D: Arc: A (Episode 1)"]
  var history = saved_earlier(by_day(titles[..2]))
  expect add(edit history, by_day(titles)) == 1
  expect as_shown(history) == ["D | 1 | 1 | Arc: A", "D | 1 | 2 | Arc: A", "D | 1 | 1 | Arc: A"]
}

test "an episode that has a code stays in its series, though its name has a part" {
  expect read_all(["Docks S2E3 Storm Part 1: Rain"]) == ["Docks | 2 | 3 | Storm: Rain"]
}

const codes: [Str] = ["S2E3", "- s02e03", "S2:E3", "Season 2, Episode 3", "Series 2 Episode 3"]

const words: [Str] = [
  "Rain", "Rain:", "-", "Part 1:", "Book 4:", "Volume 5:", "Season 1:", "Limited Series:",
  "Episode 7", "4x4",
]

type Picks = List<Size> where it.size <= 4

test "whatever follows an episode's code, it gives the series, the season and the number" (
  name: Name,
  code: Size,
  picks: Picks,
  is_saved_earlier: Bool,
) {
  series = name.parts.join(": ")
  rest = picks.map(pick => words[pick % words.size]).join(" ")
  rows: List<Text> = ["2025-03-01,\"{series} {codes[code % codes.size]} {rest}\""]
  var history = if is_saved_earlier { saved_earlier(rows) } else { History() }
  expect add(edit history, rows) == if is_saved_earlier { 0 } else { 1 }
  expect as_shown(history)[0].starts_with("{series} | 2 | 3 |")
}

fn read_one(title: Str, is_saved_earlier: Bool = false) -> Text {
  rows: List<Text> = ["2025-03-01,\"{title}\""]
  var history = if is_saved_earlier { saved_earlier(rows) } else { History() }
  expect add(edit history, rows) == if is_saved_earlier { 0 } else { 1 }
  as_shown(history)[0]
}

const season_words: [Str] = [
  "Season #", "Series #", "Book #", "VOLUME #", "Collection #", "Limited Series",
]

const stories: [Str] = ["", "Storm: ", "Storm: The Eye: "]

test "whichever word gives the season, a later part belongs to the episode's name" (
  name: Name,
  season: Few,
  part: Few,
  number: Few?,
  is_saved_earlier: Bool,
) {
  (word, series) = (each(season_words), name.parts.join(": "))
  episode = "{each(stories)}Part {part}: Rain"
  ending = number.map(it => " (Episode {it})") else ""
  title = "{series}: {word.replace("#", "{season}")}: {episode}{ending}"
  expect read_one(title, is_saved_earlier: is_saved_earlier)
    == "{series} | {if word.has('#') { season } else { 1 }} | {number else 0} | {episode}"
}

test "a part of a season is in that season" (
  name: Name,
  season: Few,
  part: Few,
  number: Few?,
  is_saved_earlier: Bool,
) {
  series = name.parts.join(": ")
  ending = number.map(it => " (Episode {it})") else ""
  beginning = "{series}{each(": Season", " Season", ": Series")} {season}{each(" ", ", ", " - ")}"
  expect read_one("{beginning}Part {part}: Rain{ending}", is_saved_earlier: is_saved_earlier)
    == "{series} | {season} | {number else 0} | Rain"
}

const marked_codes: [Str] = [" (#)", " [#]", "(#)", " - [#]", ": (#)", ".#", ".#."]

test "a code gives the series, the season and the number, whatever is around it" (
  name: Name,
  code: Size,
  picks: Picks,
) {
  series = name.parts.join(": ")
  marked = each(marked_codes).replace("#", codes[code % codes.size].replace("- ", ""))
  rest = picks.map(pick => words[pick % words.size]).join(" ")
  expect read_one("{series}{marked} {rest}").starts_with("{series} | 2 | 3 |")
}

test "other titles with these words and marks are read as they were" {
  (title, meant) = each(
    ("Power Book 2: Ghost: Season 3: Rain", "Power Book 2: Ghost | 3 | 0 | Rain"),
    ("Docks: Book 1: Season 3: Rain", "Docks: Book 1 | 3 | 0 | Rain"),
    ("Docks: Book 1: Season 3: Part 2: Rain", "Docks: Book 1 | 3 | 0 | Part 2: Rain"),
    ("Docks: Part 3: Book 1: Rain", "Docks | 3 | 0 | Book 1: Rain"),
    ("Docks: Docks 2: Book 1: Part 3: Rain", "Docks | 2 | 0 | Book 1: Part 3: Rain"),
    ("Docks S2E3 Recap (S01E09)", "Docks | 2 | 3 | Recap (S01E09)"),
    ("Docks: Season 4 Part 2:", "film: Docks: Season 4 Part 2:"),
    ("Big Trucks (4x4)", "film: Big Trucks (4x4)"),
    ("Dune.1920x1080", "film: Dune.1920x1080"),
    ("(S02E03)", "film: (S02E03)"),
    // README.md gives these two as limits.
    ("Fear Street Part 1: 1994", "Fear Street | 1 | 0 | 1994"),
    ("Big Trucks 4x4 Adventure", "Big Trucks | 4 | 4 | Adventure"),
  )
  expect read_one(title) == meant
}

test "a book in a series' own name isn't taken for a season, though its title wasn't saved" {
  expect read_one("Power Book 2: Ghost: Season 3: Rain", is_saved_earlier: true)
    == "Power Book 2: Ghost | 3 | 0 | Rain"
}
