import ../grouping/runs { find_runs }
import ../rules/fixtures { ana, episode, family_of_three, timeline_of }
import ../sample/sample { live_three_years, members }
import ./guesses { investigate }

test "the longest run comes first, unless it's put off or already well guessed" {
  timeline = timeline_of(
    List.filled_by(2, i => episode(i + 1, i, screen: "Phone", show: "Short"))
      + List.filled_by(3, i => episode(i + 1, 10 + i, show: "Middling"))
      + List.filled_by(4, i => episode(i + 1, 20 + i, show: "Long"))
  )
  grouping = find_runs(timeline.viewings)
  var family = family_of_three()
  before = investigate(timeline, grouping, family)
  expect questions(grouping.runs, before, []).map(it => it.size) == [4, 3, 2]
  expect questions(grouping.runs, before, [2, 1]).map(it => it.size) == [2, 4, 3]
  expect family.answer([5, 6, 7, 8], :people([ana]))
  expect questions(grouping.runs, investigate(timeline, grouping, family), []).map(it => it.size)
    == [2, 3]
}

// Answers the sample's queue truthfully, and returns the percentage of viewings that are right, by
// answer or by guess, after each answer.
fn play_sample() -> List<Int> {
  diary = live_three_years()
  timeline = timeline_of(diary.map(watched => watched.viewing))
  grouping = find_runs(timeline.viewings)
  truths = timeline.viewings.map(viewing => diary[viewing.id].answer())
  var family = members(), scores = List<Int>()
  loop {
    findings = investigate(timeline, grouping, family)
    var right = 0
    for at, verdict in findings.verdicts {
      if verdict is not :open and verdict.watchers() == truths[at].watchers() { right += 1 }
    }

    scores.push(100 * right / truths.size)
    question = questions(grouping.runs, findings, []).first() else return scores
    positions = grouping.runs[question.run].positions()
    _ = family.answer(positions.map(at => timeline.viewings[at].id), truths[positions[0]])
  }
}

test "ten answers sort most of the sample's three years, and the whole queue sorts all of it" {
  scores = play_sample()
  expect scores[0] == 0
  expect scores[10] >= 90
  expect scores.last() == 100
}
