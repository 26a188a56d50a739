import ../grouping/runs { find_runs }
import ../rules/family { Answer }
import ../rules/fixtures { ana, ben, cy, episode, family_of_three, timeline_of }
import ../rules/viewing { Viewing }

// Three episodes on days in a row.
fn three(
  show: Str,
  from: Int,
  on_day: Int,
  screen: Str = "TV",
  at_hour: Int = 20,
) -> List<Viewing> {
  List.filled_by(
    3,
    i => episode(from + i, on_day + i, screen: screen, at_hour: at_hour, show: show),
  )
}

// Gives each answer for its three viewings, and returns the verdicts on the last three.
fn verdicts_after(answered: [(List<Viewing>, Answer)], asked: [Viewing]) -> List<Verdict> {
  timeline = timeline_of(answered.flat_map(it => it.0) + asked)
  var family = family_of_three()
  for i, (_, answer) in answered { _ = family.answer([3 * i, 3 * i + 1, 3 * i + 2], answer) }
  verdicts = investigate(timeline, find_runs(timeline.viewings), family).verdicts
  verdicts.filter(verdict => verdict is not :answered(_))
}

fn all_guessed(audience: Audience) -> List<Verdict> { List.filled(3, Verdict.guessed(audience)) }

const no_guess = List.filled(3, Verdict.open)

test "nothing is guessed before there's an answer, or from one that's unrelated" {
  expect verdicts_after([], three("Docks", 1, 0)) == no_guess
  unrelated = three("Roses", 1, 9, screen: "Phone", at_hour: 8)
  expect verdicts_after([(unrelated, :people([ana]))], three("Docks", 1, 0)) == no_guess
}

test "a habit carries over to another series, for people who watch together too" {
  expect verdicts_after([(three("Roses", 1, 9), :people([ben, ana]))], three("Docks", 1, 0))
    == all_guessed([ana, ben])
}

test "a screen is a clue at a new time of day only if it isn't shared" {
  hers = (three("Roses", 1, 0, at_hour: 15), Answer.people([ana]))
  also_hers = (three("Weeds", 1, 3, at_hour: 15), Answer.people([ana]))
  his = (three("Boats", 1, 6, at_hour: 8), Answer.people([ben]))
  late = three("Docks", 1, 9, at_hour: 23)
  expect verdicts_after([hers, also_hers], late) == all_guessed([ana])
  expect verdicts_after([hers, also_hers, his], late) == no_guess
}

test "episode order counts for more than whose screen it usually is" {
  answered = [
    (three("Docks", 1, 0), Answer.people([ana])),
    (three("Roses", 1, 20, screen: "Phone"), Answer.people([ben])),
  ]
  expect verdicts_after(answered, three("Docks", 4, 3, screen: "Phone")) == all_guessed([ana])
}

test "someone at another point in the series isn't guessed, even in their usual seat" {
  ahead = [episode(7, 0), episode(8, 4), episode(9, 8)]
  expect verdicts_after([(ahead, :people([ana]))], three("Docks", 1, 1)) == no_guess
}

test "the only person who wasn't at another screen is guessed" {
  others = three("Roses", 1, 0, screen: "Phone")
  expect verdicts_after([(others, :people([ana, ben]))], three("Docks", 1, 0)) == all_guessed([cy])
}

test "of two guesses that would need two screens, the surer one is kept" {
  answered = [
    (three("Roses", 1, 0, screen: "Phone"), Answer.people([ana])),
    (three("Docks", 1, 5), Answer.people([ana])),
  ]
  at_once = [episode(1, 9, screen: "Phone", show: "Weeds"), episode(4, 9)]
  expect verdicts_after(answered, at_once) == [:open, :guessed([ana])]
}

test "guests and forgotten viewings are never guessed from" {
  answer = each(Answer.guest, Answer.unassigned)
  expect verdicts_after([(three("Docks", 1, 0), answer)], three("Docks", 4, 3)) == no_guess
}

type Few = Int where 0 <= it <= 3
type Reply = silence | by_ana | by_ben | by_both | by_guest
data Line { number: Few, on_day: Few, quarter: Few, screen: Few, is_docks: Bool, reply: Reply }

table answer_for(reply: Reply) -> Answer? {
  :silence  => none
  :by_ana   => Answer.people([ana])
  :by_ben   => Answer.people([ben])
  :by_both  => Answer.people([ana, ben])
  :by_guest => Answer.guest
}

// This checks the page's two promises from the raw times, without `clash` or the timeline's index.
test "whatever the history, answers stand and no guess needs two screens" (lines: List<Line>) {
  timeline = timeline_of(lines.map(line => {
    viewing =
      episode(line.number, line.on_day, screen: "Screen {line.screen}", show: "{line.is_docks}")
    Viewing { ..viewing, start: viewing.start + line.quarter * 15 * 60 }
  }))

  var family = family_of_three()
  for id, line in lines {
    if answer_for(line.reply) is some(answer) { expect family.answer([id], answer) }
  }

  verdicts = investigate(timeline, find_runs(timeline.viewings), family).verdicts
  for i, a in timeline.viewings {
    expect verdicts[i].answer() == answer_for(lines[a.id].reply)
    for j, b in timeline.viewings {
      if verdicts[i] is :guessed(audience)
          and a.screen != b.screen
          and (a.start - b.start).abs() < 30 * 60 {
        expect not audience.any(id => verdicts[j].watchers().has(id))
      }
    }
  }
}
