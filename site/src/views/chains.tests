// Which episodes the page takes for one viewer's.
import test_tabs { css }
import time { Date }
import ./visit { answer_row, at_the_runs, card, open_row, runs, says_two_people, up_next }

with test_tabs

// Day 0 is March 1, 2025.
fn line(day: Int, code: Str, clock: Str = "20:00", screen: Str = "TV") -> Text {
  date = Date.from_day_number(Date { year: 2025, month: 3, day: 1 }.day_number() + day)
  "{date} {clock}, Docks {code}, {screen}, 45"
}

fn on_following_days(codes: [Text]) -> Text {
  List.filled_by(codes.size, day => line(day, codes[day])).join("\n")
}

test "two people who are seasons apart have a run each, in chains of their own" {
  tab = at_the_runs(on_following_days(["S1E1", "S3E7", "S1E2", "S3E8", "S1E3", "S3E9"]))
  expect runs(tab) == [
    "Docks | S1 E1 to S1 E3 | TV | Evening | 3 | No answer yet",
    "Docks | S3 E7 to S3 E9 | TV | Evening | 3 | No answer yet",
  ]
  for row in 1..=2 {
    open_row(tab, row)
    expect not tab.screen().contains("Same chain of episodes")
  }
}

test "someone who begins three seasons on isn't taken for the one who's in the first" {
  early = List.filled_by(12, i => line(if i < 10 { i } else { 2 * i - 9 }, "S1E{i + 1}"))
  late = List.filled_by(10, i => line(10 + 2 * i, "S4E{i + 1}", clock: "08:00", screen: "Phone"))
  tab = at_the_runs((early + late).join("\n"))
  answer_row(tab, 1, "Ben")
  expect runs(tab) == [
    "Docks | S1 E1 to S1 E12 | TV | Evening | 12 | Ben",
    "Docks | S4 E1 to S4 E10 | Phone | Morning | 10 | Ana (guess)",
  ]
  expect up_next(tab, "Ben") == ["Docks", "S2 E1", "Seen 12 of the family's 22 episodes"]
}

test "one viewer who jumps ahead gets a second run, and isn't said to be two" {
  tab = at_the_runs(on_following_days(["S1E1", "S1E2", "S1E6", "S1E7"]))
  expect says_two_people(tab) == [false, false]
}

test "two people keep their own screens though one catches up just before a new season" {
  history = """
    2025-01-01 20:00, Docks S1E1, TV, 45
    2025-01-02 20:00, Docks S1E2, TV, 45
    2025-05-20 08:00, Docks S1E1, Phone, 45
    2025-05-21 08:00, Docks S1E2, Phone, 45
    2025-06-01 20:00, Docks S2E1, TV, 45
    2025-06-02 20:00, Docks S2E2, TV, 45
    2025-06-03 20:00, Docks S2E3, TV, 45
    2025-06-10 08:00, Docks S2E1, Phone, 45
    """
  tab = at_the_runs(history)
  answer_row(tab, 1, "Ana")
  answer_row(tab, 2, "Ben")
  expect runs(tab) == [
    "Docks | S1 E1 to S2 E3 | TV | Evening | 5 | Ana",
    "Docks | S1 E1 to S2 E1 | Phone | Morning | 3 | Ben",
  ]
  expect up_next(tab, "Ana") == ["Docks", "S2 E4", "Seen 5 of the family's 5 episodes"]
  expect up_next(tab, "Ben") == ["Docks", "S2 E2", "Seen 3 of the family's 5 episodes"]
}

test "four replays, months later, leave two people's runs as they were" {
  clock = each("09:00", "20:00")
  evenings = List.filled_by(40, i => "S{1 + 2 * (i % 2)}E{i / 2 + 1}")
  replays = List.filled_by(4, i => line(99 + 40 * i, "S1E{15 - 3 * i}", clock: clock))
  tab = at_the_runs("{on_following_days(evenings)}\n{replays.join("\n")}")
  expect runs(tab)[..2] == [
    "Docks | S1 E1 to S1 E20 | TV | Evening | 20 | No answer yet",
    "Docks | S3 E1 to S3 E20 | TV | Evening | 20 | No answer yet",
  ]
  expect says_two_people(tab)[..2] == [true, true]
}

test "a replay during a long pause doesn't take over the rest of the run" {
  before = on_following_days(["S1E1", "S1E2", "S1E3", "S1E4"])
  after = [line(90, each("S1E3", "S1E4")), line(91, "S1E5"), line(92, "S1E6")]
  expect runs(at_the_runs("{before}\n{after.join("\n")}"))[0]
    == "Docks | S1 E1 to S1 E6 | TV | Evening | 6 | No answer yet"
}

test "one viewer isn't taken for several because the newest day comes first" {
  history = """
    2025-03-02, Docks S1E4
    2025-03-02, Docks S1E5
    2025-03-02, Docks S1E6
    2025-03-01, Docks S1E1
    2025-03-01, Docks S1E2
    2025-03-01, Docks S1E3
    """
  tab = at_the_runs(history)
  expect runs(tab) == ["Docks | S1 E1 to S1 E6 | Unknown screen | Unknown | 6 | No answer yet"]
  expect says_two_people(tab) == [false]
}

test "a pause of just 30 days isn't a long one" {
  (date, list) = each(("04-01", "Same chain of episodes"), ("04-02", "Rest of the series"))
  history = """
    2025-03-01 20:00, Docks S1E1, TV, 45
    2025-03-02 20:00, Docks S1E2, TV, 45
    2025-03-20 08:00, Docks S1E1, Phone, 45
    2025-03-21 08:00, Docks S1E2, Phone, 45
    2025-{date} 13:00, Docks S1E3, TV, 45
    """
  tab = at_the_runs(history)
  open_row(tab, 1)
  expect card(tab).starts_with("Docks | TV, in the evening")
  expect tab.texts(css("section[aria-label='{list}'] label strong")).has("S1 E3")
}

test "a sitting lasts through a break of 20 minutes" {
  first = line(0, "S1E1", clock: "21:00")
  expect runs(at_the_runs("{first}\n{line(0, "S1E2", clock: "22:05")}"))
    == ["Docks | S1 E1 to S1 E2 | TV | Evening | 2 | No answer yet"]
}

test "a longer break ends it" {
  first = line(0, "S1E1", clock: "21:00")
  expect runs(at_the_runs("{first}\n{line(0, "S1E2", clock: "22:06")}")) == [
    "Docks | S1 E1 | TV | Evening | 1 | No answer yet",
    "Docks | S1 E2 | TV | Late night | 1 | No answer yet",
  ]
}
