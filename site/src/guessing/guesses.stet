// Weighs the clues to make a guess for each run. These are only proposals, which `settle` checks.
import ../grouping/runs { Grouping, Run, find_runs }
import ../rules/family { Audience, Family, PersonId }
import ../rules/timeline { Timeline }
import ../rules/verdicts {
  Proposal, Verdict, answered_only, answers_stand, names_no_stranger, no_guess_clashes,
  nobody_is_guessed_midway, nobody_is_guessed_twice, settle,
}
import ./clues { Clue, Evidence, alibis }

pub type Doubt = other_screen(times: Size) | other_point

// A reason to think that it wasn't this person.
pub data Objection { person: PersonId, doubt: Doubt }

// `confidence` is from 0 to 1. It ranks the guesses, and isn't a probability.
pub data Guess { audience: Audience, confidence: F64, clues: List<Clue> }

// A habit alone is never strong, since a whole habit may be known from one answer about one series.
pub fn Guess.is_strong(self) -> Bool {
  @confidence >= 0.75 and @clues.any(clue => clue.link == :chain and clue.count > 0)
}

pub data Opinion { guess: Guess? = none, objections: List<Objection> = [] }

// A verdict for each viewing, and an opinion on each run.
pub data Findings { verdicts: List<Verdict>, opinions: List<Opinion> }

const least_confidence = 0.45

// Every person starts with this much, so that the last one left after the objections is guessed.
const benefit_of_doubt = 0.15

pub fn investigate(timeline: Timeline, grouping: Grouping, family: Family) -> Findings {
  // These are the verdicts that the page shows, so nothing may touch them after `settle`.
  claim answers_stand(result.verdicts, timeline.viewings, family)
  claim no_guess_clashes(result.verdicts, timeline.viewings)
  claim nobody_is_guessed_twice(result.verdicts, timeline.viewings)
  claim nobody_is_guessed_midway(result.verdicts, timeline.viewings)
  claim names_no_stranger(result.verdicts, family)

  answers = answered_only(timeline, family)
  people = family.people.map(person => person.id)
  evidence = Evidence(grouping, answers, people)
  opinions = grouping.runs.map(run => {
    unanswered = run.positions().filter(at => answers[at] is :open)
    if unanswered.is_empty() { return Opinion {} }
    objections = people.flat_map(
      id => objections_to(id, run, alibis(id, unanswered, timeline, answers).size, evidence)
    )
    Opinion { guess: best_guess(run, unanswered.size, evidence, objections), objections }
  })

  Findings { verdicts: settle(timeline, family, propose(grouping.runs, opinions)), opinions }
}

// Whatever the screens are called, each viewing stands with the same answer, or with none.
pub proof fn names_change_no_answer(timeline: Timeline, one: Family, other: Family) {
  require one.differs_only_in_names(other)
  claim if find_runs(timeline.viewings, names: one.screen_names) returns runs
      and find_runs(timeline.viewings, names: other.screen_names) returns other_runs
      and investigate(timeline, runs, one) returns findings
      and investigate(timeline, other_runs, other) returns other_findings {
    every at in 0..timeline.viewings.size {
      findings.verdicts[at].answer() == other_findings.verdicts[at].answer()
    }
  }
}

// Once every name is cleared, the runs and the guesses are those of a family that never gave any.
pub proof fn cleared_names_leave_no_trace(timeline: Timeline, cleared: Family, unnamed: Family) {
  require cleared.differs_only_in_names(unnamed) and unnamed.screen_names.given.is_empty()
  require every screen: Text { not cleared.screen_names.given.has(screen) }
  claim if find_runs(timeline.viewings, names: cleared.screen_names) returns runs
      and find_runs(timeline.viewings, names: unnamed.screen_names) returns unnamed_runs
      and investigate(timeline, runs, cleared) returns findings
      and investigate(timeline, unnamed_runs, unnamed) returns unnamed_findings {
    identical(runs, unnamed_runs) and identical(findings, unnamed_findings)
  }

  proof maps_go_by_entries()
}

// The surest come first, since the earlier of two proposals wins a clash.
fn propose(runs: [Run], opinions: [Opinion]) -> List<Proposal> {
  var guessed = runs.filter_map(run => (run.id, try opinions[run.id].guess))
  guessed.sort_with((a, b) => a.1.confidence > b.1.confidence)
  guessed.flat_map(((id, guess)) => runs[id].plays.map(play => Proposal {
    at: play.at,
    audience: guess.audience,
  }))
}

fn objections_to(
  person: PersonId,
  run: Run,
  times_elsewhere: Size,
  evidence: Evidence,
) -> List<Objection> {
  var found = List<Objection>()
  if times_elsewhere > 0 {
    found.push(Objection { person, doubt: :other_screen(times_elsewhere) })
  }

  if evidence.is_at_another_point(run, person) {
    found.push(Objection { person, doubt: :other_point })
  }

  found
}

fn best_guess(run: Run, size: Size, evidence: Evidence, objections: [Objection]) -> Guess? {
  var best: Guess? = none, best_score = 0.0, total = benefit_of_doubt / 2.0
  for audience in evidence.audiences {
    clues = evidence.clues(run, audience)
    var score = clues.sum(support) + (if audience.size == 1 { benefit_of_doubt } else { 0.0 })
    for objection in objections {
      if audience.has(objection.person) { score *= room_left(objection.doubt, size) }
    }

    total += score
    if score > best_score {
      (best, best_score) = (Guess { audience, confidence: 0.0, clues }, score)
    }
  }

  confidence = best_score / total
  if confidence < least_confidence { return none }
  Guess { ..try best, confidence }
}

// A few viewings say less than many, and a habit that's shared says less than one person's own.
fn support(clue: Clue) -> F64 {
  share = F64(clue.count) / F64(clue.total)
  clue.link.weight * share * F64(clue.count) / F64(clue.total + 3)
}

// What's left of a score after an objection. One overlap in a long run may be a TV left on, but
// one in every five viewings all but rules a person out.
fn room_left(doubt: Doubt, size: Size) -> F64 {
  match doubt {
    :other_screen(times) => max(0.0, 1.0 - 5.0 * F64(times) / F64(size))
    :other_point => 0.05
  }
}
