// Puts the questions in order, so that each answer settles as much as it can.
import ../grouping/runs { Run }
import ./guesses { Findings }

// A run that has viewings with no answer, and how many of them.
pub data Question { key run: Size, size: Size }

// Long runs that the page knows least about come first. Those that were `postponed` come last, in
// the order in which they were put off.
pub fn questions(runs: [Run], findings: Findings, postponed: [Size]) -> List<Question> {
  var waiting = runs.filter_map(run => {
    size = run.plays.count(play => findings.verdicts[play.at] is not :answered(_))
    if size > 0 { Question { run: run.id, size } } else { none }
  })

  waiting.sort_by(question => (postponed.find(question.run) else -1, -worth(question, findings)))
  waiting
}

fn worth(question: Question, findings: Findings) -> Int {
  confidence = findings.opinions[question.run].guess?.confidence else 0.0
  question.size * (100 - (90.0 * confidence).to_int_clamped(0, 90))
}
