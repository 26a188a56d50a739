// What a paste adds, above all when it's a download that's pasted back.
import ../rules/fixtures { ana, family_of_three }
import ../titles/stages { reread }

// Adds the text as the page does, on a device that's `offset` seconds ahead of UTC, as in Paris.
// Returns how many viewings were new.
pub fn add_text(
  edit history: History,
  text: Str,
  aliases: [Alias] = [],
  offset: Int = 3600,
) -> Int {
  pasted = Pasted(text, read_history(text, :month_first, none, _ => offset).viewings, aliases)
  known = Known(history, reread(history), _ => offset)
  Addition(pasted, known, _ => offset).apply_to(edit history)
}

table Series | text: Str {
  plain      | "Docks"
  with_colon | "Star: Origins"
  formula    | "@midnight"
}

table Rest      | text: Str {
  film          | ""
  code          | " S2E3"
  code_and_name | " S2E3 Rain"
  named         | ": Season 2: Rain, Again"
  both          | ": Season 2: Rain (Episode 3)"
  year          | ": Season 2: 1984"
  sum           | ": Season 2: =mc2"
  in_a_book     | ": Book 1: Storm: Part 2: Rain (Episode 3)"
  half_a_season | ": Season 4 Part 2: Rain"
  in_brackets   | " (S02E03) Rain"
  no_season     | ": Rain"
  in_an_arc     | ": Harbor Arc: Rain (Episode 3)"
}

table Ending | text: Str {
  day_only   | ""
  by_clock   | " 20:00"
  own_offset | "T20:00:00+05:30"
}

type Lines = List<(Series, Rest, Ending, Bool)> where it.size <= 12

// Each is on a day of its own.
fn text_of(lines: Lines, year: Int) -> Text {
  rows = List.filled_by(lines.size, i => {
    (series, rest, ending, is_handle) = lines[i]
    screen = if is_handle { "@home" } else { "TV" }
    "{year}-03-{10 + i}{ending.text},\"{series.text}{rest.text}\",{screen}"
  })

  rows.join("\n")
}

fn download(history: History, family: Family = family_of_three()) -> Text {
  positions: List<Size> = List.filled_by(history.viewings.size, at => at)
  verdicts = List.filled(positions.size, Verdict.guessed([ana]))
  history_csv(positions, reread(history), verdicts, family)
}

test "whatever was pasted, its download adds nothing, and watching it all again does" (
  lines: Lines,
) {
  var history = History()
  expect add_text(edit history, text_of(lines, 2025)) == lines.size
  text = download(history)
  expect add_text(edit history, text) == 0
  expect add_text(edit history, text_of(lines, 2026)) == lines.size
}

test "a download from before its viewings gained their times adds nothing" {
  beginning = each("Docks: Season 1", "Beef", "Docks: Arc")
  titles = List.filled_by(3, i => "{beginning}: Tale {i}")
  var history = History()
  _ = add_text(edit history, titles.map(title => "2025-03-01,{title}").join("\n"))
  earlier = download(history)
  timed = List.filled_by(3, i => "2025-03-01 2{i}:00,{titles[i]} (Episode {i + 1}),TV")
  expect add_text(edit history, timed.join("\n")) == 0 and history.viewings.all(it => it.has_time)
  expect add_text(edit history, earlier) == 0
}

test "a download from before an episode's number was known adds nothing" {
  var history = History()
  _ = add_text(
    edit history,
    "2025-03-01,Beef: Birds\n2025-03-02,Beef: Rapture\n2025-03-03,Beef: Cry",
  )
  earlier = download(history)
  expect add_text(edit history, "2025-04-01 20:00,Beef: Birds (Episode 1)") == 1
  expect reread(history)[0].episode?.number == 1
  expect add_text(edit history, earlier) == 0
}

table Name | text: Str {
  blank    | ""
  tv       | "TV"
  handle   | "@home"
  awkward  | "Den, \"big\"; left"
}

test "a download under any names leaves the history as it was" (
  lines: Lines,
  for_tv: Name,
  for_handle: Name,
) {
  var history = History(), family = family_of_three()
  _ = add_text(edit history, text_of(lines, 2025))
  expect family.name_screen("TV", for_tv.text) and family.name_screen("@home", for_handle.text)
  before = copy history.viewings
  text = download(history, family: family)
  _ = add_text(edit history, text, aliases: family.screen_names.aliases())
  expect history.viewings == before
}

fn with_swapped_names() -> Family {
  var family = family_of_three()
  expect family.name_screen("TV", "Roku") and family.name_screen("Roku", "TV")
  family
}

test "a download with swapped names doesn't give one screen's viewing the other's length" {
  var history = History()
  _ = add_text(edit history, "2025-03-01 20:00,Dune,TV,120\n2025-03-01 20:00,Dune,Roku,30")
  family = with_swapped_names()
  text = download(history, family: family)
  expect add_text(edit history, text, aliases: family.screen_names.aliases()) == 0
  expect history.viewings.map(it => it.seconds) == [7200, 1800]
}

test "only a download's lines are taken to have the family's names, and its new ones are added" {
  var history = History()
  aliases = with_swapped_names().screen_names.aliases()
  _ = add_text(edit history, "2025-03-01,Dune,TV")
  longer = "{download(history, family: with_swapped_names())}2025-03-02,,Heat,,,Den,,,"
  expect add_text(edit history, longer.replace(",", each(",", "\t")), aliases: aliases) == 1
  expect add_text(edit history, "2025-03-01,Dune,Roku", aliases: aliases) == 1
}
