import ../grouping/runs { find_runs }
import ../rules/fixtures { ana, ben, episode, family_of_three, film, timeline_of }
import ../rules/verdicts { answered_only }
import ../rules/viewing { Viewing, unknown_screen }

// The rows on the card of the run that has the viewing at `at`. The viewings are in order of time.
fn rows_for(
  at: Size,
  viewings: [Viewing],
  answers: List<(List<Int>, Answer)> = [],
) -> List<(Relation, List<Size>)> {
  timeline = timeline_of(viewings)
  grouping = find_runs(timeline.viewings)
  var family = family_of_three()
  for (ids, answer) in answers { _ = family.answer(ids, answer) }
  related_runs(grouping.runs[grouping.run_of[at]], grouping, answered_only(timeline, family))
    .map(row => (row.relation, row.positions))
}

// One chain goes between the TV, the phone and the tablet. Another is on the laptop.
const docks: List<Viewing> = [
  episode(1, 0),
  episode(2, 1, screen: "Phone"),
  episode(3, 2, screen: "Tablet"),
  episode(1, 3, screen: "Laptop"),
  episode(4, 4, screen: "Phone"),
  episode(5, 5),
  episode(1, 6, show: "Reef"),
]

test "a series lists its chain and its other runs, and no other series" {
  expect rows_for(0, docks) == [(:chain, [1, 4]), (:chain, [2]), (:series, [3])]
  expect rows_for(3, docks) == [(:series, [0, 5]), (:series, [1, 4]), (:series, [2])]
  expect rows_for(6, docks) == []
}

test "only unanswered viewings are listed, and the earliest of those comes first" {
  expect rows_for(0, docks, answers: [([0, 1], :guest), ([3], :unassigned)])
    == [(:chain, [2]), (:chain, [4])]
}

test "an answered run lists the viewings with exactly its answer" {
  answers: List<(List<Int>, Answer)> = [
    ([0, 3, 4, 5, 6], :people([ana])),
    ([1], :people([ana, ben])),
  ]
  expect rows_for(0, docks, answers: answers) == [(:series, [3]), (:chain, [4])]
  expect rows_for(1, docks, answers: answers) == []
}

test "runs of episodes that are picked at random aren't a chain" {
  numbers = [30, 25, 20, 15, 10, 5, 1]
  picks = List.filled_by(7, i => episode(numbers[i], i, at_hour: if i < 6 { 8 } else { 20 }))
  expect rows_for(0, picks) == [(:series, [6])]
}

fn titled(show: Str, screen: Str, on_day: Int, at_hour: Int) -> Viewing {
  Viewing { ..film(screen, (on_day * 24 + at_hour) * 60, 120), show }
}

test "a film lists the films on its screen at its time of day" {
  viewings = [
    titled("Dune", "TV", 0, 20),
    titled("Heat", "TV", 1, 18),
    titled("Dune", "TV", 2, 10),
    titled("Alien", "Laptop", 3, 20),
    episode(1, 4),
    Viewing { ..titled("Up", unknown_screen, 5, 20), has_time: false },
    Viewing { ..titled("Jaws", unknown_screen, 6, 9), has_time: false },
    titled("Rocky", unknown_screen, 7, 20),
  ]
  expect rows_for(0, viewings) == [(:films, [1])]
  expect rows_for(5, viewings) == [(:films, [6])]
  expect rows_for(each(2, 3, 4, 7), viewings) == []
}
