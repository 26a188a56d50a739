import ../rules/fixtures { episode, film, timeline_of }

fn positions(viewings: [Viewing]) -> List<List<Size>> {
  find_runs(viewings).runs.map(run => run.positions())
}

test "a run keeps to one series, one screen and one time of day" {
  viewings = [
    episode(1, 0), episode(2, 1, screen: "Phone"), episode(3, 2), episode(4, 3, at_hour: 8),
    episode(5, 4, show: "Roses"), episode(5, 5),
  ]
  expect positions(viewings) == [[0, 2, 5], [1], [3], [4]]
}

test "two people at different points have a run each, and a fork shows why" {
  viewings = [episode(7, 0), episode(1, 3), episode(8, 4), episode(2, 9), episode(9, 20)]
  grouping = find_runs(viewings)
  expect positions(viewings) == [[0, 2, 4], [1, 3]]
  expect grouping.fork(grouping.runs[0], viewings) is some(fork)
    and (fork.here.at, fork.elsewhere.at) == (2, 1)
}

test "a second time through is a run of its own, with no fork" {
  viewings = [episode(1, 0), episode(2, 1), episode(1, 50), episode(2, 51)]
  grouping = find_runs(viewings)
  expect positions(viewings) == [[0, 1], [2, 3]]
  expect grouping.runs.all(run => grouping.fork(run, viewings) is none)
}

test "a favorite film on one screen is one run" {
  expect positions([film("TV", 600, 90), film("TV", 600 + 24 * 60, 90)]) == [[0, 1]]
}

type Small = Int where 0 <= it <= 7

test "every viewing is in exactly one run" (picks: List<(Small, Small, Small, Bool, Bool)>) {
  viewings = timeline_of(
    picks.map(
      ((number, on_day, hours, is_phone, is_docks)) => episode(
        number,
        on_day,
        screen: if is_phone { "Phone" } else { "TV" },
        at_hour: 3 * hours,
        show: if is_docks { "Docks" } else { "Roses" },
      )
    )
  ).viewings
  grouping = find_runs(viewings)
  expect grouping.runs.flat_map(run => run.positions()).sorted()
    == List.filled_by(viewings.size, at => at)
  for run in grouping.runs {
    for at in run.positions() {
      expect grouping.run_of[at] == run.id
      expect (viewings[at].show, viewings[at].screen)
        == (grouping.shows[run.show].name, run.habit.screen)
    }
  }
}
