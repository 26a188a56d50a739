// The other runs that a question's card lists, so that one reply can answer them too.
import ../grouping/runs { Grouping, Run }
import ../grouping/shows { has_play }
import ../rules/family { Answer }
import ../rules/verdicts { Verdict }

// Each is one of the card's lists.
pub type Relation = chain | series | films

// A row of a list. `positions` are those of the run's viewings that have `answer`, which is none
// unless the question is a second look at an answered run.
pub data Related { key run: Size, relation: Relation, answer: Answer?, positions: List<Size> }

pub fn related_runs(own: Run, grouping: Grouping, verdicts: [Verdict]) -> List<Related> {
  // A row is another run, with all of its viewings that stand as the question's own do, and no
  // more.
  claim every row in result {
    is_asked_about(own, row.answer, verdicts)
      and any other in grouping.runs { is_row_for(row, other, own, grouping, verdicts) }
  }

  // No related run that has such a viewing is left out.
  claim every other in grouping.runs {
    if other.id != own.id and relation_of(other, own, grouping) is not none {
      every play in other.plays {
        if verdicts.get(play.at) is some(verdict)
            and is_asked_about(own, verdict.answer(), verdicts) {
          any row in result { row.run == other.id }
        }
      }
    }
  }

  claim every i in 1..result.size { result[i - 1].positions[0] <= result[i].positions[0] }

  answers = own.plays.map(play => verdicts[play.at].answer())
  answer: Answer? = if answers.has(none) { none } else { answers[0] }
  if answer is not none and answers.any(other => other != answer) { return [] }
  grouping.runs
    .filter_map(other => row_for(other, own, answer, grouping, verdicts))
    .sorted_by(row => row.positions[0])
}

fn row_for(
  other: Run,
  own: Run,
  answer: Answer?,
  grouping: Grouping,
  verdicts: [Verdict],
) -> Related? {
  claim if result is some(row) {
    row.answer == answer and is_row_for(row, other, own, grouping, verdicts)
  }

  claim if result is none and other.id != own.id and relation_of(other, own, grouping) is not none {
    every play in other.plays { not has_answer(play.at, answer, verdicts) }
  }

  if other.id == own.id { return none }
  relation = try relation_of(other, own, grouping)
  positions = other.positions().filter(at => verdicts[at].answer() == answer)
  if positions.is_empty() { none } else { Related { run: other.id, relation, answer, positions } }
}

spec fn is_row_for(
  row: Related,
  other: Run,
  own: Run,
  grouping: Grouping,
  verdicts: [Verdict],
) -> Bool {
  row.run == other.id
    and row.run != own.id
    and relation_of(other, own, grouping) == row.relation
    and not row.positions.is_empty()
    and every at: Size {
      row.positions.has(at) == (has_play(other.plays, at) and has_answer(at, row.answer, verdicts))
    }
}

spec fn has_answer(at: Int, answer: Answer?, verdicts: [Verdict]) -> Bool {
  0 <= at < verdicts.size and verdicts[at].answer() == answer
}

// A question is about a run's viewings that have no answer, or else about the one that they all
// have.
spec fn is_asked_about(run: Run, answer: Answer?, verdicts: [Verdict]) -> Bool {
  if answer is none {
    any play in run.plays { has_answer(play.at, none, verdicts) }
  } else {
    every play in run.plays { has_answer(play.at, answer, verdicts) }
  }
}

fn relation_of(other: Run, own: Run, grouping: Grouping) -> Relation? {
  if grouping.shows[own.show].is_film() {
    is_alike = grouping.shows[other.show].is_film() and other.habit == own.habit
    return if is_alike { :films } else { none }
  }

  if other.show != own.show { return none }
  if own.chain is not none and other.chain == own.chain { :chain } else { :series }
}
