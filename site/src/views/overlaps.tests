// What the page guesses for viewings that overlap under one screen's name.
import test_tabs
import ./visit { answer, at_the_runs, open_row, runs }

with test_tabs

test "Ana isn't guessed for a viewing with no length that starts in the middle of her own" {
  (clock, who) = each(("20:10", "Ben"), ("20:00", "Ben"), ("20:41", "Ana"))
  docks = List.filled_by(3, i => "2025-03-0{i + 1} 20:00, Docks S1E{i + 1}, Tablet, 45")
  tab = at_the_runs("{docks.join("\n")}\n2025-03-03 {clock}, Reef S1E1, Tablet")
  open_row(tab, 1)
  answer(tab, ["Ana"])
  expect runs(tab) == [
    "Docks | S1 E1 to S1 E3 | Tablet | Evening | 3 | Ana",
    "Reef | S1 E1 | Tablet | Evening | 1 | {who} (guess)",
  ]
}
