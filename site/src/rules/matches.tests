import ../reading/paste { read_history }

fn line(text: Str) -> Viewing {
  read_history(text, :day_first, none, _ => -5 * 3600).viewings[0]
}

fn is_found(by_day: Str, timed: Str) -> Bool {
  find_matches([line(by_day)], [line(timed)]) == [[0]]
}

test "the day is by the family's clocks" {
  expect is_found("2025-03-13,Dune", each("2025-03-13 00:00,Dune", "2025-03-14T04:59:00Z,Dune"))
  expect not is_found("2025-03-13,Dune", each("2025-03-14 00:00,Dune", "2025-03-13T04:59:00Z,Dune"))
}

test "a viewing with only a day may name no screen, or the same one" {
  expect is_found(each("2025-03-13,Dune", "2025-03-13,Dune,TV"), "2025-03-13 20:00,Dune,TV")
  expect not is_found(
    "2025-03-13,Dune,TV",
    each("2025-03-13 20:00,Dune,Phone", "2025-03-13 20:00,Dune"),
  )
}

test "just one of the two has a time" {
  when = each("2025-03-13", "2025-03-13 20:00")
  expect not is_found("{when},Dune", "{when},Dune")
}

test "titles may differ in capitals, and in a number that either one lacks" {
  (a, b) = each(
    ("Amélie", "AMÉLIE"),
    ("Docks: Season 1: Fog", "docks: season 1: FOG (Episode 1)"),
    ("Docks: Season 1: Fog", "Docks S1E1 Fog"),
    ("Docks: Season 2: Episode 3", "Docks: Season 2: Episode 3 (Episode 11)"),
    ("Beef: Birds", "Beef: Birds (Episode 1)"),
    ("Beef: Birds", "Beef: Episode 1: Birds"),
    ("Docks: Season 1: Wait--", "Docks: Season 1: Wait-- (Episode 1)"),
    ("Docks: Season 1:", "Docks: Season 1: (Episode 1)"),
    ("Docks: Season 2 Season 1: Fog", "Docks: Season 2 Season 1: Fog (Episode 1)"),
    ("Beef - Birds", "Beef - Birds (Episode 1)"),
  )
  expect is_found("2025-03-13,{a}", "2025-03-13 20:00,{b}")
  expect is_found("2025-03-13,{b}", "2025-03-13 20:00,{a}")
}

test "they may differ in nothing else" {
  (a, b) = each(
    ("Docks: Season 1: Fog (Episode 1)", "Docks: Season 1: Fog (Episode 2)"),
    ("Docks: Season 1: Fog", "Docks: Season 2: Fog (Episode 1)"),
    ("Docks: Season 1: Fog", "Docks: Season 1: Rain (Episode 1)"),
    ("Docks: Season 1: Fog", "Reef: Season 1: Fog (Episode 1)"),
    ("Docks: Season 1: Fog", "Docks S1E1"),
    ("Docks: Fog", "Docks: Season 1: Fog (Episode 1)"),
    ("Docks", "Docks S1E1"),
    ("Docks S1E1", "Docks S1E2"),
    ("Dune: Part One", "Dune: Part Two"),
  )
  expect not is_found("2025-03-13,{a}", "2025-03-13 20:00,{b}")
  expect not is_found("2025-03-13,{b}", "2025-03-13 20:00,{a}")
}

const words: [Str] = [
  "Rain", "Rain:", "Docks 2:", "-", "Part 1:", "Part 2", "Season 1:", "Season 2", "Limited Series:",
  "Episode 7", "Episode 7:", "4x4", "S2E3", "(U.S.)",
]

type Picks = List<Size> where it.size <= 4

test "any title matches itself with a number after it, as in Netflix's full export" (picks: Picks) {
  title = "Docks: {picks.map(pick => "{words[pick % words.size]} ").join("")}{each("Fog", "Episode 2", "4x4")}"
  expect is_found("2025-03-13,{title}", "2025-03-13 20:00,{title} (Episode 5)")
}
