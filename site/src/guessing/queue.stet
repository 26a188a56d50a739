// Puts the questions in order, so that each answer settles as much as it can.
import ../grouping/runs { Run, find_runs }
import ../grouping/shows { has_play }
import ../rules/family { Family }
import ../rules/timeline { Timeline }
import ../rules/verdicts { Verdict }
import ./guesses { Findings, investigate }

// A run that has viewings with no answer, and how many of them.
pub data Question { key run: Size, size: Size }

// Long runs that the page knows least about come first. Those that were `postponed` come last, in
// the order in which they were put off.
pub fn questions(runs: [Run], findings: Findings, postponed: [Size]) -> List<Question> {
  // A run is asked about exactly while it has a viewing with no answer, even one that has a guess.
  claim every run in runs {
    every play in run.plays {
      if is_waiting(play.at, findings.verdicts) {
        any question in result { question.run == run.id }
      }
    }
  }

  claim every question in result {
    question.size > 0 and any run in runs {
      run.id == question.run
        and question.size == run.plays.count(play => is_waiting(play.at, findings.verdicts))
    }
  }

  // Putting a question off brings the others forward.
  claim every later in 0..result.size {
    every earlier in 0..later {
      if postponed.find(result[earlier].run) is some(turn) {
        postponed.find(result[later].run) is some(next) and turn <= next
      }
    }
  }

  var waiting = runs.filter_map(run => {
    size = run.plays.count(play => findings.verdicts[play.at] is not :answered(_))
    if size > 0 { Question { run: run.id, size } } else { none }
  })

  waiting.sort_by(question => (postponed.find(question.run) else -1, -worth(question, findings)))
  waiting
}

spec fn is_waiting(at: Int, verdicts: [Verdict]) -> Bool {
  0 <= at < verdicts.size and verdicts[at].answer() is none
}

// The positions of the viewings that a run's question asks about.
pub fn unanswered(run: Run, verdicts: [Verdict]) -> List<Size> {
  claim every at: Size {
    result.has(at) == (has_play(run.plays, at) and is_waiting(at, verdicts))
  }

  run.positions().filter(at => verdicts[at] is not :answered(_))
}

// From the timeline to the queue, as the page works it out: every viewing with no answer is
// waiting in one of the queue's runs.
pub proof fn nothing_is_out_of_reach(timeline: Timeline, family: Family, postponed: [Size]) {
  claim if find_runs(timeline.viewings, names: family.screen_names) returns grouping
      and investigate(timeline, grouping, family) returns findings
      and questions(grouping.runs, findings, postponed) returns waiting {
    every at, viewing in timeline.viewings {
      grouping.runs.get(grouping.run_of[at]) is some(run)
        and has_play(run.plays, at)
        and is_waiting(at, findings.verdicts) == not family.answers.has(viewing.id)
        and (family.answers.has(viewing.id) or any question in waiting { question.run == run.id })
    }
  }
}

fn worth(question: Question, findings: Findings) -> Int {
  confidence = findings.opinions[question.run].guess?.confidence else 0.0
  question.size * (100 - (90.0 * confidence).to_int_clamped(0, 90))
}
