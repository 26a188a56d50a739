// What the page makes of titles that don't say "Season 2".
import test_tabs { BrowserTab, css }
import ./histories { daily, full_export, short_export }
import ./old_saves { SavedEpisode, saved_earlier }
import ./visit { add_history, adds_nothing, answer_row, at_the_runs, download, runs, up_next }

with test_tabs

// As in "Docks: Tale 1 (Episode 1)".
fn tales(beginning: Str, count: Size) -> List<Text> {
  List.filled_by(count, i => "{beginning} {i + 1} (Episode {i + 1})")
}

fn stranger_things() -> List<Text> {
  tales("Stranger Things: Season 1: Tale", 8) + tales("Stranger Things: Stranger Things 2: Yarn", 3)
}

fn arcs() -> List<Text> {
  tales("Docks: Harbor Arc: Tale", 4) + tales("Docks: Storm Arc: Yarn", 3)
}

const beef_and_dune: List<Text> = [
  "Beef: Birds", "Beef: Rapture", "Beef: Cry", "Dune: Part One", "Dune: Part Two",
]

test "a season that's named after its series follows the one before" {
  tab = at_the_runs(full_export(daily(stranger_things())))
  answer_row(tab, 1, "Ana")
  expect runs(tab) == ["Stranger Things | S1 E1 to S2 E3 | TV | Evening | 11 | Ana"]
  expect up_next(tab, "Ana") == ["Stranger Things", "S2 E4", "Seen 11 of the family's 11 episodes"]
}

test "a season that's named after its series is read in the short export too" {
  expect runs(at_the_runs(short_export(daily(["Stranger Things: Stranger Things 2: Rain"]))))
    == ["Stranger Things | S2 “Rain” | Unknown screen | Unknown | 1 | No answer yet"]
}

test "two arcs that each count from 1 are two series" {
  tab = at_the_runs(full_export(daily(arcs())))
  for row in 1..=2 { answer_row(tab, row, "Ana") }
  expect up_next(tab, "Ana") == [
    "Docks: Storm Arc", "S1 E4", "Seen 3 of the family's 3 episodes",
    "Docks: Harbor Arc", "S1 E5", "Seen 4 of the family's 4 episodes",
  ]
}

test "three titles with one beginning are a series in the short export, and two are films" {
  tab = at_the_runs(short_export(daily(beef_and_dune)))
  expect runs(tab) == [
    "Beef | S1 “Birds” to S1 “Cry” | Unknown screen | Unknown | 3 | No answer yet",
    "Dune: Part One | Film | Unknown screen | Unknown | 1 | No answer yet",
    "Dune: Part Two | Film | Unknown screen | Unknown | 1 | No answer yet",
  ]
  answer_row(tab, 1, "Ana")
  expect up_next(tab, "Ana") == ["Beef", "After S1 “Cry”", "Seen 3 of the family's 3 episodes"]
}

test "the same titles with times of day are five films" {
  expect runs(at_the_runs(full_export(daily(beef_and_dune))))
    == beef_and_dune.map(title => "{title} | Film | TV | Evening | 1 | No answer yet")
}

test "a third title makes a series of two films, and their answers stand" {
  tab = at_the_runs(short_export(daily(beef_and_dune[..2])))
  answer_row(tab, 1, "Ana")
  answer_row(tab, 2, "Ben")
  expect runs(tab) == [
    "Beef: Birds | Film | Unknown screen | Unknown | 1 | Ana",
    "Beef: Rapture | Film | Unknown screen | Unknown | 1 | Ben",
  ]
  add_history(tab, short_export(daily(beef_and_dune[..3])))
  expect tab.is_visible("Added 1 viewing.")
  expect runs(tab) == [
    "Beef | S1 “Birds” to S1 “Cry” | Unknown screen | Unknown | 3 | Ana × 1 Ben × 1 Ana (guess) × 1",
  ]
  tab.click("Profiles")
  expect tab.texts(css("tbody td")).chunks(7).map(cells => "{cells[2]} {cells[6]}")
    == ["S1 “Cry” Guess", "S1 “Birds” Answered"]
  expect adds_nothing(tab, short_export(daily(beef_and_dune[..3])))
}

// What the page saved, before it saved titles, for a full export of these numbers and names.
fn with_untitled(show: Str, names: [(Int, Text)]) -> BrowserTab {
  episodes = names.map(((number, name)) => SavedEpisode { show, number, name })
  saved_earlier(:before_titles, 1_741_896_000, episodes)
}

fn numbered(beginning: Str, count: Size) -> List<(Int, Text)> {
  List.filled_by(count, i => (i + 1, "{beginning} {i + 1}"))
}

test "a saved season is put right without a paste, and keeps its answers" {
  tab = with_untitled(
    "Stranger Things",
    numbered("Tale", 8) + numbered("Stranger Things 2: Yarn", 3),
  )
  expect up_next(tab, "Ana") == ["Stranger Things", "S2 E4", "Seen 11 of the family's 11 episodes"]
  expect adds_nothing(tab, full_export(daily(stranger_things())))
}

test "saved arcs are put right, and a newer export carries one on" {
  tab = with_untitled("Docks", numbered("Harbor Arc: Tale", 4) + numbered("Storm Arc: Yarn", 3))
  add_history(tab, full_export(daily(arcs() + ["Docks: Storm Arc: Yarn 4 (Episode 4)"])))
  tab.reload()
  expect runs(tab) == [
    "Docks: Harbor Arc | S1 E1 to S1 E4 | TV | Evening | 4 | Ana",
    "Docks: Storm Arc | S1 E1 to S1 E4 | TV | Evening | 4 | Ana × 3 Ana (guess) × 1",
  ]
}

test "the short export adds nothing to a full one that was saved without its titles" {
  tab = with_untitled("Beef", [(1, "Birds"), (2, "Finale: Part One")])
  expect adds_nothing(tab, short_export(daily(["Beef: Birds", "Beef: Finale: Part One"])))
}

test "a season that was saved without its titles stays whole when it gains its times" {
  titles = List.filled_by(3, i => "Docks: Season 1: Storm: Tale {i + 1}")
  tab = at_the_runs(short_export(daily(titles)))
  saved = tab.stored(:local, "history") else panic("nothing was saved")
  tab.store(:local, "history", saved.replace(`"title`, `"unknown`))
  tab.reload()
  add_history(tab, full_export(daily(tales("Docks: Season 1: Storm: Tale", 3))))
  expect runs(tab) == ["Docks | S1 E1 to S1 E3 | TV | Evening | 3 | No answer yet"]
}

test "a download that's pasted back adds nothing, though it has the better reading" {
  tab = at_the_runs(short_export(daily(beef_and_dune)))
  answer_row(tab, 1, "Ana")
  expect adds_nothing(tab, download(tab, "Ana"))
}
