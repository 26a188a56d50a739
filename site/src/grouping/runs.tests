import random
import ../rules/fixtures { episode, film, timeline_of }
import ../rules/viewing { Episode, hour, minute, unknown_screen }

fn positions(viewings: [Viewing]) -> List<List<Size>> {
  find_runs(viewings).runs.map(run => run.positions())
}

test "a run keeps to one series, one screen and one time of day" {
  viewings = [
    episode(1, 0), episode(2, 1, screen: "Phone"), episode(3, 2), episode(4, 3, at_hour: 8),
    episode(5, 4, show: "Roses"), episode(5, 5),
  ]
  expect positions(viewings) == [[0, 2, 5], [1], [3], [4]]
}

test "two people at different points have a run each, and a fork shows why" {
  viewings = [episode(7, 0), episode(1, 3), episode(8, 4), episode(2, 9), episode(9, 20)]
  grouping = find_runs(viewings)
  expect positions(viewings) == [[0, 2, 4], [1, 3]]
  expect grouping.fork(grouping.runs[0], viewings) is some(fork)
    and (fork.here.at, fork.elsewhere.at) == (2, 1)
}

test "a second time through is a run of its own, with no fork" {
  viewings = [episode(1, 0), episode(2, 1), episode(1, 50), episode(2, 51)]
  grouping = find_runs(viewings)
  expect positions(viewings) == [[0, 1], [2, 3]]
  expect grouping.runs.all(run => grouping.fork(run, viewings) is none)
}

test "a favorite film on one screen is one run" {
  expect positions([film("TV", 600, 90), film("TV", 600 + 24 * 60, 90)]) == [[0, 1]]
}

type Small = Int where 0 <= it <= 7

test "every viewing is in exactly one run" (picks: List<(Small, Small, Small, Bool, Bool)>) {
  viewings = timeline_of(
    picks.map(
      ((number, on_day, hours, is_phone, is_docks)) => episode(
        number,
        on_day,
        screen: if is_phone { "Phone" } else { "TV" },
        at_hour: 3 * hours,
        show: if is_docks { "Docks" } else { "Roses" },
      )
    )
  ).viewings
  grouping = find_runs(viewings)
  expect grouping.runs.flat_map(run => run.positions()).sorted()
    == List.filled_by(viewings.size, at => at)
  for run in grouping.runs {
    for at in run.positions() {
      expect grouping.run_of[at] == run.id
      expect (viewings[at].show, viewings[at].screen)
        == (grouping.shows[run.show].name, run.habit.screen)
    }
  }
}

type Minutes = Int where 1 <= it <= 90

table Screen | label: Str {
  tv         | "TV"
  phone      | "Phone"
  unknown    | unknown_screen
}

table Pause | hours: Int {
  short     | 3
  overnight | 12
  days      | 4 * 24
  months    | 100 * 24
}

type Onward = numbered | named | new_season | far_on | seasons_on
data Sitting { after: Pause, screen: Screen, minutes: Minutes?, would_repeat: Bool, onward: Onward }

// Each sitting is of a later episode, or of the same one again where README.md allows that.
fn lone_viewer(sittings: [Sitting]) -> List<Viewing> {
  lengths = sittings.filter_map(it => it.minutes).sorted()
  var viewings = List<Viewing>(), of_episode = List<Sitting>()
  var reached = Episode { season: 1, number: 0 }, start = episode(1, 0).start, number = 0
  for index, sitting in sittings {
    of_episode.push(sitting)
    may_repeat = if of_episode.all(it => it.minutes is not none) {
      F64(of_episode.sum(it => it.minutes else 0)) < 1.5 * F64(lengths[lengths.size / 2])
    } else {
      viewings.last()?.screen == sitting.screen.label
    }

    if not (sitting.would_repeat and may_repeat) {
      of_episode = [sitting]
      (season, onward) = match sitting.onward {
        :numbered | :named => (reached.season, number + 1)
        :new_season => (reached.season + 1, 1)
        :far_on => (reached.season, number + 2 + index % 5)
        :seasons_on => (reached.season + 1 + index % 2, 1 + index % 5)
      }

      number = onward
      reached = if sitting.onward == :named {
        Episode { season, name: "Tale {index}" }
      } else {
        Episode { season, number }
      }
    }

    start += sitting.after.hours * hour
    viewings.push(Viewing {
      show: "Docks",
      episode: reached,
      screen: sitting.screen.label,
      start,
      seconds: sitting.minutes.map(it => it * minute),
    })
  }

  viewings
}

test "someone who watches alone and in order is never taken for two" (sittings: List<Sitting>) {
  viewings = lone_viewer(sittings)
  grouping = find_runs(viewings)
  for run in grouping.runs {
    expect run.rivals.is_empty() and grouping.fork(run, viewings) is none
  }
}

test "someone who watches alone and skips nothing has one chain" (sittings: List<Sitting>) {
  steady = sittings.filter(it => it.onward is not :far_on | :seasons_on)
  expect find_runs(lone_viewer(steady)).runs.all(run => run.chain == 0)
}

test "two people who play whole episodes on their own screens are never taken for one" (
  turns: List<(Bool, Pause)>,
) {
  var viewings = List<Viewing>(), start = episode(1, 0).start
  for (is_phone, pause) in turns {
    screen = if is_phone { "Phone" } else { "TV" }
    number = viewings.count(it => it.screen == screen) + 1
    start += pause.hours * hour
    viewings.push(Viewing { ..episode(number, 0, screen: screen), start })
  }

  for chain in find_runs(viewings).chains {
    for i in 1..chain.plays.size {
      (before, now) = (chain.plays[i - 1], chain.plays[i])
      expect before.step < now.step
    }
  }
}

// Each has a screen of their own, and some share a time of day.
table Viewer | screen: Str | hour: Int {
  ana        | "TV"        | 20
  ben        | "Phone"     | 8
  cy         | "Laptop"    | 20
}

type Days = Int where 1 <= it <= 400

test "people who keep to their own screens keep their own chains, whatever the pauses" (
  turns: List<(Viewer, Days)>,
) {
  var viewings = List<Viewing>(), on_day = 0
  for (viewer, days) in turns {
    on_day += days
    number = viewings.count(it => it.screen == viewer.screen) + 1
    viewings.push(episode(number, on_day, screen: viewer.screen, at_hour: viewer.hour))
  }

  grouping = find_runs(viewings)
  viewers = Set.of(turns.map(it => it.0)).size
  expect grouping.chains.size == viewers and grouping.runs.size == viewers
}

type Crowd = Int where 1 <= it <= 3
type Watched = Int where 8 <= it <= 20
type Replays = List<Size> where it.size <= 6

// These many people take turns on the TV, two seasons apart, and each gets through `count`.
fn in_turns(people: Crowd, count: Watched) -> List<Viewing> {
  List.filled_by(people * count, at => Viewing {
    ..episode(1, at),
    episode: Episode { season: 1 + 2 * (at % people), number: at / people + 1 },
  })
}

// The runs, as they are for the first `count` ids.
fn runs_among(count: Size, viewings: [Viewing]) -> List<List<Int>> {
  timeline = timeline_of(viewings).viewings
  positions(timeline)
    .map(run => run.map(at => timeline[at].id).filter(id => id < count))
    .filter(run => not run.is_empty())
}

fn days_later(viewing: Viewing, days: Int) -> Viewing {
  Viewing { ..viewing, start: viewing.start + days * 24 * hour }
}

test "a few replays afterward change no run" (people: Crowd, count: Watched, picks: Replays) {
  watched = in_turns(people, count)
  replays =
    List.filled_by(picks.size, i => days_later(watched[picks[i] % watched.size], 99 * (i + 1)))
  expect runs_among(watched.size, watched + replays) == runs_among(watched.size, watched)
}

test "a replay at any point changes no run, whatever the pause before it" (
  people: Crowd,
  count: Watched,
  when: Size,
  back: Small,
  pause: Days,
) {
  watched = in_turns(people, count)

  // Of two plays of someone's first episode, either could be the stray.
  so_far = 2 * people + when % (watched.size - 2 * people)
  replay = Viewing {
    ..episode(1, so_far + pause - 1),
    episode: watched[max(0, so_far - 1 - back)].episode,
  }

  with_replay = watched[..so_far] + watched[so_far..].map(it => days_later(it, pause)) + [replay]
  expect runs_among(watched.size, with_replay) == runs_among(watched.size, watched)
}

test "episodes that really are picked at random make one run" {
  (episodes, plays) = each((5, 200), (10, 60), (10, 1000), (30, 40), (30, 300), (200, 30))
  var rng = random.new(each(0..20))
  expect positions(List.filled_by(plays, at => episode(1 + rng.below(episodes), at))).size == 1
}

test "so do a child's picks, on a screen where more is watched in order later in the day" {
  var rng = random.new(each(0..20))
  picks = List.filled_by(20, at => episode(1 + rng.below(60), 3 * at, at_hour: 8))
  viewings = timeline_of(List.filled_by(60, at => episode(at + 1, at)) + picks).viewings
  expect positions(viewings).map(run => run.size) == [20, 60]
}
