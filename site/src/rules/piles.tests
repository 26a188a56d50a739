import ./fixtures { ana, ben }

test "a shared viewing is in both histories, and an open one is unassigned" {
  verdicts: List<Verdict> = [
    :answered(:people([ana, ben])),
    :guessed([ben]),
    :answered(:guest),
    :answered(:unassigned),
    :open,
    :open,
  ]
  expect viewings_in(:person(ana), verdicts) == [0]
  expect viewings_in(:person(ben), verdicts) == [0, 1]
  expect viewings_in(:guests, verdicts) == [2]
  expect viewings_in(:unassigned, verdicts) == [3, 4, 5]
  expect tally(verdicts) == Tally { answered: 2, guessed: 1, set_aside: 1, open: 2 }
}
