import ../reading/paste { read_history }
import ../titles/stages { reread }
import ./fixtures { episode }

test "pasting an overlapping history adds only what's new, and keeps the old ids" {
  var history = History()
  expect history.add([episode(2, 1), episode(3, 2), episode(3, 2)]) == 2
  expect history.add([episode(1, 0), episode(2, 1), episode(2, 1, screen: "Phone")]) == 2
  expect history.viewings.map(it => (it.id, it.episode?.number else 0))
    == [(0, 2), (1, 3), (2, 1), (3, 2)]
}

test "a repeat may have another length, and the longest is kept" {
  var history = History()
  cut_short = Viewing { ..episode(1, 0), seconds: each(some(60), none) }
  pastes: List<List<Viewing>> = each(
    [[cut_short, episode(1, 0)]],
    [[cut_short], [episode(1, 0)]],
    [[episode(1, 0)], [cut_short]],
  )
  for index, lines in pastes {
    expect history.add(lines) == if index == 0 { 1 } else { 0 }
  }

  expect history.viewings == [episode(1, 0)]
}

type Quarters = Int where -48 <= it <= 56
type Slot = Int where 0 <= it < 96
type Style = by_the_clock | in_utc | with_offset | day_only

fn line_at(slot: Slot, style: Style) -> Text {
  clock = "{(slot / 4).zero_pad(2)}:{(slot % 4 * 15).zero_pad(2)}:00"
  when = match style {
    :by_the_clock => "2025-03-04 {clock}"
    :in_utc => "2025-03-04T{clock}Z"
    :with_offset => "2025-03-04T{clock}+05:30"
    :day_only => "2025-03-04"
  }

  "{when},Docks S1E{slot % 3},TV,15"
}

test "wherever the device is, a paste adds each of its viewings once, and a second adds none" (
  slots: List<Slot>,
  style: Style,
  here: Quarters,
  there: Quarters,
) {
  lines = slots.map(slot => line_at(slot, style))
  text = lines.join("\n")
  var history = History()
  expect history.add(read_history(text, :day_first, none, _ => here * 900).viewings)
    == Set.of(lines).size
  expect history.add(read_history(text, :day_first, none, _ => there * 900).viewings) == 0
}

fn lines_of(text: Str) -> List<Viewing> { read_history(text, :day_first, none, _ => 0).viewings }

test "a line with only a day is a repeat of a timed one that's saved, or pasted with it" {
  (by_day, timed) = ("2025-03-13,Dune", "2025-03-13 20:00,Dune,TV")
  var history = History()
  pastes: List<Text> = each([timed, by_day], ["{timed}\n{by_day}"], ["{by_day}\n{timed}"])
  for text in pastes { _ = history.add(lines_of(text)) }
  expect history.viewings == lines_of(timed)
}

// The history after these pastes, in the order of its ids.
fn after(pastes: [Str]) -> List<Text> {
  var history = History()
  for text in pastes { _ = history.add(lines_of(text)) }
  reread(history).map(it => {
    clock = if it.has_time { "{it.time_of_day()}" } else { "no time" }
    "{it.show}, {it.episode?.label() else "film"}, {clock}, {it.screen}, {(it.seconds else 0) / 60}"
  })
}

test "a viewing becomes the longest line, at its full length, or the earliest on a tie" {
  lines = """
    2025-03-13 22:00,Dune,TV,50
    2025-03-13 21:00,Dune,TV,5
    2025-03-13 21:00,Dune,TV,50
    2025-03-13 08:00,Dune,TV
    """
  expect after(["2025-03-13,Dune", lines]) == [
    "Dune, film, 21:00:00, TV, 50",
    "Dune, film, 08:00:00, TV, 0",
    "Dune, film, 22:00:00, TV, 50",
  ]
}

test "each line serves one viewing, and one that names its screen isn't left without" {
  (saved, on_tv) = ("2025-03-13,Dune\n2025-03-13,Dune,TV", "2025-03-13 20:00,Dune,TV,50")
  expect after([saved, on_tv])
    == ["Dune, film, no time, Unknown screen, 0", "Dune, film, 20:00:00, TV, 50"]
  expect after([saved, "{on_tv}\n2025-03-13 08:00,Dune,Phone,10"])
    == ["Dune, film, 08:00:00, Phone, 10", "Dune, film, 20:00:00, TV, 50"]
}

test "a viewing keeps a number and a length that its line lacks, and both lines are then repeats" {
  title = each("Docks: Season 1: Fog", "Docks: Fog")
  (by_day, timed) = ("2025-03-13,{title} (Episode 4),,45", "2025-03-13 20:00,{title},TV")
  expect after([by_day, timed]) == ["Docks, S1 E4, 20:00:00, TV, 45"]
  expect after([by_day, timed, timed, by_day]) == ["Docks, S1 E4, 20:00:00, TV, 45"]
}

test "a line that's saved already gives no time, so a doubled history stays as it is" {
  (by_day, timed) = (lines_of("2025-03-13,Dune"), lines_of("2025-03-13 20:00,Dune,TV"))
  doubled = [by_day[0], Viewing { ..timed[0], id: 1 }]
  var history = History { viewings: doubled }
  expect history.add(by_day + timed) == 0 and history.viewings == doubled
}
