// What the page does with Netflix's two exports of one history.
import test_tabs { BrowserTab, css, open_tab, role }
import ./histories { full_export, short_export }
import ./visit {
  account_of, add_history, answer, at_the_runs, card, open_profile, runs, tick_row, up_next,
}

with test_tabs

const named: List<(Int, Text)> = [
  (13, "Docks: Season 1: Fog"),
  (14, "Docks: Season 1: Rain"),
  (15, "Docks: Season 1: Storm"),
]

const numbered: List<(Int, Text)> = [
  (13, "Docks: Season 1: Fog (Episode 1)"),
  (14, "Docks: Season 1: Rain (Episode 2)"),
  (15, "Docks: Season 1: Storm (Episode 3)"),
]

fn answer_every_run(tab: BrowserTab, name: Str) {
  tab.click("Queue")
  while not tab.is_visible("See the profiles") { answer(tab, [name]) }
}

fn answered(history: Str, name: Str) -> BrowserTab {
  tab = at_the_runs(history)
  answer_every_run(tab, name)
  tab
}

test "the full export gives the short one's viewings their times, and the answers stand" {
  tab = answered(short_export(named), "Ana")
  expect account_of(tab, full_export(numbered))
    == ["3 viewings will gain a time.", "Times are moved from UTC to this device's time zone."]
  tab.click("Update 3 viewings")
  if each(false, true) { tab.reload() }
  expect runs(tab) == ["Docks | S1 E1 to S1 E3 | TV | Evening | 3 | Ana"]
  tab.click("Queue")
  expect tab.is_visible("That's a wrap.")
  expect up_next(tab, "Ana") == ["Docks", "S1 E4", "Seen 3 of the family's 3 episodes"]
  for again in [short_export(named), full_export(numbered)] {
    expect account_of(tab, again)[..2]
      == ["There's nothing new to add.", "Skipping 3 repeated viewings."]
    expect tab.is_disabled("Add viewings")
  }
}

test "of two plays on a day, the longer gets the answer and the other is asked about" {
  tab = answered(short_export(named), "Ana")
  storm = "2025-03-15 08:00:00,00:10:00,Docks: Season 1: Storm (Episode 3),,Phone"
  expect account_of(tab, "{full_export(numbered)}\n{storm}") == [
    "1 viewing on 1 screen, Mar 15, 2025.",
    "3 viewings will gain a time.",
    "Times are moved from UTC to this device's time zone.",
  ]
  tab.click("Add 1 viewing")
  expect runs(tab) == [
    "Docks | S1 E1 to S1 E3 | TV | Evening | 3 | Ana",
    "Docks | S1 E3 | Phone | Morning | 1 | Ana (guess)",
  ]
  tab.click("Queue")
  expect card(tab) == "Docks | Phone, in the morning | S1 E3 | Mar 15, 2025 | 1 viewing"
}

test "the short export adds only what the full one hasn't got" {
  tab = answered(full_export(numbered), "Ana")
  expect account_of(tab, short_export(named + [(20, "Docks: Season 1: Hail")])) == [
    "1 viewing on 1 screen, Mar 20, 2025.",
    "Skipping 3 repeated viewings.",
    "Some have no time or no screen, so guesses about those rely on episode order.",
  ]
  tab.click("Add 1 viewing")
  answer_every_run(tab, "Ana")
  expect up_next(tab, "Ana") == ["Docks", "After S1 “Hail”", "Seen 4 of the family's 4 episodes"]
}

test "titles with no season are matched too, and a film stays a film" {
  dune: List<(Int, Text)> = [(16, "Dune: Part Two")]
  short: List<(Int, Text)> = [(13, "Beef: Birds"), (14, "Beef: Rapture"), (15, "Beef: Cry")]
  full: List<(Int, Text)> = [
    (13, "Beef: Birds (Episode 1)"),
    (14, "Beef: Rapture (Episode 2)"),
    (15, "Beef: Cry (Episode 3)"),
  ]
  tab = answered(short_export(short + dune), "Ben")
  add_history(tab, full_export(full + dune))
  expect runs(tab) == [
    "Beef | S1 E1 to S1 E3 | TV | Evening | 3 | Ben",
    "Dune: Part Two | Film | TV | Evening | 1 | Ben",
  ]
  expect up_next(tab, "Ben") == ["Beef", "S1 E4", "Seen 3 of the family's 3 episodes"]
}

test "a second look at an episode, with no number, is that episode" {
  tab = answered(full_export(numbered), "Ana")
  add_history(tab, short_export(named + [(20, "Docks: Season 1: Fog")]))
  answer_every_run(tab, "Ana")
  expect up_next(tab, "Ana") == ["Docks", "S1 E4", "Seen 3 of the family's 3 episodes"]
  expect tab.texts(css("tbody tr:first-child td"))[2..4] == ["S1 E1 Fog", "Mar 20, 2025"]
}

// The times put these in the other order, and add nothing.
const two_films = "2025-03-13,Alpha\n2025-03-13,Beta"
const their_times = "2025-03-13 20:00,Alpha,TV,90\n2025-03-13 08:00,Beta,TV,90"

test "a correction is dropped if another tab gives times that move its rows" {
  tab = at_the_runs(two_films)
  tab.click("Profiles")
  open_profile(tab, "Unassigned")
  tick_row(tab, 1)
  tab.click("Answer for 1 viewing")
  expect tab.is_visible("Save")
  add_history(open_tab("/"), their_times)
  expect not tab.is_visible("Save") and not tab.is_visible("Answer for 1 viewing")
}

test "a half-made answer doesn't pass to the viewing that the times put in its place" {
  tab = at_the_runs(two_films)
  tab.click("Queue")
  tab.click(role(:checkbox, "Ana"))
  expect card(tab).starts_with("Alpha") and tab.is_visible("Ana watched this")
  add_history(tab, their_times)
  tab.click("Queue")
  expect card(tab).starts_with("Beta") and tab.is_disabled("Pick who watched")
}

test "a guess is taken back if its viewing's time puts Ana at two screens" {
  tab = answered(full_export(numbered), "Ana")
  add_history(tab, short_export([(15, "Docks: Season 1: Hail")]))
  expect runs(tab)[1] == "Docks | S1 “Hail” | Unknown screen | Unknown | 1 | Ana (guess)"
  add_history(tab, "2025-03-15 20:10,Docks: Season 1: Hail (Episode 4),Phone,50")
  expect runs(tab)[1..] == ["Docks | S1 E4 | Phone | Evening | 1 | Ben (guess)"]
}
