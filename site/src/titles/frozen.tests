fn parts(title: Str) -> Text {
  read = read_title(title)
  episode = read.episode else return "film: {read.show}"
  "{read.show} | {episode.label()} | {episode.name}"
}

test "an episode's code is found in its usual spellings" {
  code = each(
    "S02E03",
    "s2e3",
    "- S2 E3",
    "S2:E3",
    "2x03",
    "Season 2, Episode 3",
    "– Series 2 Episode 3",
  )
  expect parts("Café 24 {code}") == "Café 24 | S2 E3 | "
  expect parts("Café 24 {code} - The Storm") == "Café 24 | S2 E3 | The Storm"
}

test "Netflix's titles are read, with or without their numbers" {
  expect parts("Docks: Season 2: Storm (Episode 3)") == "Docks | S2 E3 | Storm"
  expect parts("Docks: Season 2: Episode 3") == "Docks | S2 E3 | "
  expect parts("Docks: Season 2: Storm: Part 1") == "Docks | S2 “Storm: Part 1” | Storm: Part 1"
  expect parts("Star Docks: Origins: Part 4: 4x4 (Episode 1)")
    == "Star Docks: Origins | S4 E1 | 4x4"
  expect parts("Docks: Limited Series: Storm (Episode 3)") == "Docks | S1 E3 | Storm"
  expect parts("Docks: Storm (Episode 3)") == "Docks | S1 E3 | Storm"
}

test "a film isn't mistaken for an episode" {
  title = each("4x4", "Dune: Part 2", "Star Wars: Episode IV", "Ocean's 11", "Cars 2", "Us")
  expect parts(title) == "film: {title}"
}

test "any title has a name" (title: Text) {
  expect title.is_empty() or not read_title(title).show.is_empty()
}

// A saved history is known by these when it's pasted again, so they're put right elsewhere.
test "a first reading stays as it was, even where it's wrong" {
  expect parts("Docks: Book 1: Storm: Part 2: Rain") == "Docks: Book 1: Storm | S2 “Rain” | Rain"
  expect parts("Docks: Season 4 Part 2: Rain (Episode 3)") == "Docks: Season 4 | S2 E3 | Rain"
  expect parts("Docks (S02E03)") == "film: Docks (S02E03)"
}
