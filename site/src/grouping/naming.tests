// What the family's names for its screens do to the runs and the guesses.
import ../guessing/guesses { investigate }
import ../rules/family { Family }
import ../rules/fixtures { ana, ben, episode, family_of_three, timeline_of }
import ../rules/timeline { Timeline }
import ../rules/verdicts { Verdict }
import ../rules/viewing { Viewing, hour, minute }
import ./runs { Grouping, find_runs }

fn with_both_phones_named() -> Family {
  var family = family_of_three()
  expect family.name_screen("Old", "Phone") and family.name_screen("New", "Phone")
  family
}

fn grouping_of(timeline: Timeline, family: Family) -> Grouping {
  find_runs(timeline.viewings, names: family.screen_names)
}

fn positions(viewings: [Viewing], family: Family) -> List<List<Size>> {
  grouping_of(timeline_of(viewings), family).runs.map(run => run.positions())
}

fn verdicts_of(timeline: Timeline, family: Family) -> List<Verdict> {
  investigate(timeline, grouping_of(timeline, family), family).verdicts
}

test "a sitting carries on past ten o'clock on a screen that goes by the same name" {
  first = episode(1, 0, screen: "Old", at_hour: 21)
  viewings = [Viewing { ..first, seconds: hour }, episode(2, 0, screen: "New", at_hour: 22)]
  expect positions(viewings, with_both_phones_named()) == [[0, 1]]
  expect grouping_of(timeline_of(viewings), Family()).runs.map(run => run.habit.part)
    == [:evening, :night]
}

test "with no lengths, an episode is resumed on a screen that goes by the same name" {
  timeline = timeline_of(
    [episode(1, 0, screen: "Old"), episode(1, 9, screen: "New")].map(it => Viewing {
      ..it,
      seconds: none,
    })
  )
  expect grouping_of(timeline, Family()).chains.size == 2
  expect grouping_of(timeline, with_both_phones_named()).chains.size == 1
}

test "two screens with one name are still at once if they overlap at all" {
  var family = with_both_phones_named()
  expect family.answer([0], :people([ana]))

  // Under one of the history's names, neither two minutes nor two unknown lengths would count.
  seconds = each(some(30 * minute), none)
  viewings = [
    episode(1, 0, screen: "Old"),
    episode(2, 0, screen: "New"),
    episode(2, 1, screen: "New"),
  ]
  second = Viewing { ..viewings[1], start: viewings[1].start + 28 * minute }
  timeline = timeline_of([viewings[0], second, viewings[2]].map(it => Viewing { ..it, seconds }))
  verdicts = verdicts_of(timeline, family)
  expect not verdicts[1].watchers().has(ana) and verdicts[2] == :guessed([ana])
}

table Screen | text: Str {
  old_phone  | "Old"
  new_phone  | "New"
  phone      | "Phone"
  tv         | "TV"
}

type Small = Int where 0 <= it <= 7
type Hour = Int where 18 <= it <= 23

data Pick {
  number: Small?,
  on_day: Small,
  at_hour: Hour,
  screen: Screen,
  has_length: Bool,
  is_ana: Bool?,
}

fn drawn(picks: [Pick]) -> (Timeline, Family) {
  var family = family_of_three(), viewings = List<Viewing>()
  for id, pick in picks {
    played =
      episode(pick.number else 0, pick.on_day, screen: pick.screen.text, at_hour: pick.at_hour)
    viewings.push(Viewing {
      ..played,
      episode: if pick.number is none { none } else { played.episode },
      seconds: if pick.has_length { 50 * minute } else { none },
    })

    if pick.is_ana is some(is_ana) {
      expect family.answer([id], :people([if is_ana { ana } else { ben }]))
    }
  }

  (timeline_of(viewings), family)
}

test "names change no answer, and clearing them brings back the runs and the guesses" (
  picks: List<Pick>,
  changes: List<(Screen, Screen)>,
) {
  (timeline, unnamed) = drawn(picks)
  before = verdicts_of(timeline, unnamed)
  var family = copy unnamed
  for (screen, name) in changes { expect family.name_screen(screen.text, name.text) }
  expect verdicts_of(timeline, family).map(it => it.answer()) == before.map(it => it.answer())

  for screen in Screen.all { expect family.name_screen(screen.text, " ") }
  expect grouping_of(timeline, family) == find_runs(timeline.viewings)
  expect verdicts_of(timeline, family) == before
}

test "with nothing on at once, it's as if the history had used the family's names" (
  picks: List<Pick>,
  changes: List<(Screen, Screen)>,
) {
  (crowded, unnamed) = drawn(picks)
  timeline = Timeline(
    crowded.viewings.filter(
      it => not crowded.viewings.any(
        other => other.start <= it.start < other.end() and other.id != it.id
      )
    )
  )
  var family = copy unnamed
  for (screen, name) in changes { expect family.name_screen(screen.text, name.text) }
  as_if = Timeline(timeline.viewings.map(it => Viewing {
    ..it,
    screen: changes.last_where(change => change.0.text == it.screen)?.1.text else it.screen,
  }))

  expect grouping_of(timeline, family) == find_runs(as_if.viewings)
  expect verdicts_of(timeline, family) == verdicts_of(as_if, unnamed)
}
