import ../rules/fixtures { ana, ben, episode, family_of_three, film }
import ../titles/stages { reread }

test "a download says who watched, and whether that's a guess" {
  viewings = [episode(3, 1), film("TV", 90, 60), episode(4, 2, show: "=1+1")]
  verdicts: List<Verdict> = [:guessed([ana, ben]), :answered(:guest), :open]
  rows = csv.rows(history_csv([0, 1, 2], viewings, verdicts, family_of_three()), ',')
  expect rows[1..].map(row => row.join(",")) == [
    "2024-01-02,20:00:00,Docks,1,3,TV,1800,Ana & Ben,Guess",
    "2024-01-01,01:30:00,Film,,,TV,3600,A guest,Answered",
    "2024-01-03,20:00:00,'=1+1,1,4,TV,1800,,In the queue",
  ]
}

test "a download reads back as the same viewings" {
  named = Viewing {
    ..episode(1, 2),
    episode: Episode { season: 2, name: "Rain, Again" },
    seconds: none,
  }

  viewings = [film("TV", 90, 60), episode(3, 1), named]
  text = history_csv([0, 1, 2], viewings, List.filled(3, Verdict.open), Family())
  expect read_history(text, :day_first, none, _ => 0).viewings == viewings
}

table Series | text: Str {
  plain      | "Docks"
  with_colon | "Star: Origins"
  formula    | "@midnight"
}

table Rest      | text: Str {
  film          | ""
  code          | " S2E3"
  code_and_name | " S2E3 Rain"
  named         | ": Season 2: Rain, Again"
  both          | ": Season 2: Rain (Episode 3)"
  year          | ": Season 2: 1984"
  sum           | ": Season 2: =mc2"
  in_a_book     | ": Book 1: Storm: Part 2: Rain (Episode 3)"
  half_a_season | ": Season 4 Part 2: Rain"
  in_brackets   | " (S02E03) Rain"
  no_season     | ": Rain"
  in_an_arc     | ": Harbor Arc: Rain (Episode 3)"
}

table Ending | text: Str {
  day_only   | ""
  by_clock   | " 20:00"
  own_offset | "T20:00:00+05:30"
}

type Lines = List<(Series, Rest, Ending, Bool)> where it.size <= 12

fn in_paris(_instant: Int) -> Int { 3600 }

// Each is on a day of its own.
fn text_of(lines: Lines, year: Int) -> Text {
  rows = List.filled_by(lines.size, i => {
    (series, rest, ending, is_handle) = lines[i]
    screen = if is_handle { "@home" } else { "TV" }
    "{year}-03-{10 + i}{ending.text},\"{series.text}{rest.text}\",{screen}"
  })

  rows.join("\n")
}

fn paste(edit history: History, text: Str, aliases: [Alias] = []) -> Int {
  read = read_history(text, :month_first, none, in_paris).viewings
  lines = without_renamed(text, read, history, reread(history), aliases, in_paris)
  history.add(lines, other_readings(history, reread(history), in_paris))
}

fn download(history: History, family: Family = family_of_three()) -> Text {
  positions: List<Size> = List.filled_by(history.viewings.size, at => at)
  verdicts = List.filled(positions.size, Verdict.guessed([ana]))
  history_csv(positions, reread(history), verdicts, family)
}

test "whatever was pasted, its download adds nothing, and watching it all again does" (
  lines: Lines,
) {
  var history = History()
  expect paste(edit history, text_of(lines, 2025)) == lines.size
  text = download(history)
  expect paste(edit history, text) == 0
  expect paste(edit history, text_of(lines, 2026)) == lines.size
}

test "a download from before its viewings gained their times adds nothing" {
  beginning = each("Docks: Season 1", "Beef", "Docks: Arc")
  titles = List.filled_by(3, i => "{beginning}: Tale {i}")
  var history = History()
  _ = paste(edit history, titles.map(title => "2025-03-01,{title}").join("\n"))
  earlier = download(history)
  timed = List.filled_by(3, i => "2025-03-01 2{i}:00,{titles[i]} (Episode {i + 1}),TV")
  expect paste(edit history, timed.join("\n")) == 0 and history.viewings.all(it => it.has_time)
  expect paste(edit history, earlier) == 0
}

test "a download from before an episode's number was known adds nothing" {
  var history = History()
  _ = paste(edit history, "2025-03-01,Beef: Birds\n2025-03-02,Beef: Rapture\n2025-03-03,Beef: Cry")
  earlier = download(history)
  expect paste(edit history, "2025-04-01 20:00,Beef: Birds (Episode 1)") == 1
  expect reread(history)[0].episode?.number == 1
  expect paste(edit history, earlier) == 0
}

table Name | text: Str {
  blank    | ""
  tv       | "TV"
  handle   | "@home"
  awkward  | "Den, \"big\"; left"
}

test "a download under any names leaves the history as it was" (
  lines: Lines,
  for_tv: Name,
  for_handle: Name,
) {
  var history = History(), family = family_of_three()
  _ = paste(edit history, text_of(lines, 2025))
  expect family.name_screen("TV", for_tv.text) and family.name_screen("@home", for_handle.text)
  before = copy history.viewings
  text = download(history, family: family)
  _ = paste(edit history, text, aliases: family.screen_names.aliases())
  expect history.viewings == before
}

fn with_swapped_names() -> Family {
  var family = family_of_three()
  expect family.name_screen("TV", "Roku") and family.name_screen("Roku", "TV")
  family
}

test "a download with swapped names doesn't give one screen's viewing the other's length" {
  var history = History()
  _ = paste(edit history, "2025-03-01 20:00,Dune,TV,120\n2025-03-01 20:00,Dune,Roku,30")
  family = with_swapped_names()
  text = download(history, family: family)
  expect paste(edit history, text, aliases: family.screen_names.aliases()) == 0
  expect history.viewings.map(it => it.seconds) == [7200, 1800]
}

test "only a download's lines are taken to have the family's names, and its new ones are added" {
  var history = History()
  aliases = with_swapped_names().screen_names.aliases()
  _ = paste(edit history, "2025-03-01,Dune,TV")
  longer = "{download(history, family: with_swapped_names())}2025-03-02,,Heat,,,Den,,,"
  expect paste(edit history, longer.replace(",", each(",", "\t")), aliases: aliases) == 1
  expect paste(edit history, "2025-03-01,Dune,Roku", aliases: aliases) == 1
}
