// The question that's on the screen, and the answer that's being put together for it.
import ./grouping/runs { Run }
import ./guessing/queue
import ./guessing/related { Related, related_runs }
import ./guessing/replies { Outcome, Reply, outcome_of }
import ./guessing/suggestion { suggest }
import ./household
import ./rules/family { Answer, PersonId }

// A draft belongs to one run, so it can't leak into the next if another tab moves the queue on.
data Draft {
  run: Size?,
  chosen: List<PersonId> = [],
  left_out: Set<Size> = Set(),
  // Each ticked run, with the answer that its listed viewings had. So a tick for unanswered
  // viewings can't come to replace what another tab has said.
  added: Map<Size, Answer?> = Map(),
}

// What the latest answer did. `new_guesses` counts the viewings that it gave their first guess.
// `held_back` is none if no run was added.
pub data Receipt { answer: Answer, settled: Size, held_back: Int?, new_guesses: Size }

// A run that was picked by hand comes before the queue's own choice.
var picked: Size? = none
var postponed: List<Size> = []
var latest_draft = Draft { run: none }
pub var receipt: Receipt? = none

pub live questions = queue.questions(household.grouping.runs, household.findings, @postponed)

// Once an answer is begun, its question stays, though new guesses may put another at the head.
live in_hand = @questions.first_where(it => it.run == @latest_draft.run) else @questions.first()
pub live run: Run? = household.grouping.runs.get((@picked else @in_hand?.run) else -1)

live positions: List<Size> = @run?.positions() else []
live unanswered = @run.map(it => queue.unanswered(it, household.findings.verdicts)) else []
live draft = if @latest_draft.run == @run?.id { @latest_draft } else { Draft { run: @run?.id } }

// A run that's fully answered is asked about afresh, as a whole.
pub live is_review = @unanswered.is_empty()
pub live asked = if @is_review { @positions } else { @unanswered }
pub live included = @asked.filter(at => not @draft.left_out.has(at))
pub live chosen = household.family.people.map(it => it.id).filter(id => @draft.chosen.has(id))
pub live opinion = household.findings.opinions.get(@run?.id else -1)
pub live offer = suggest(@included, household.findings.verdicts, @opinion?.guess)

pub live related = @run.map(it => related_runs(it, household.grouping, household.answers)) else []
pub live added: List<Size> = @related.filter(row => is_added(row)).flat_map(row => row.positions)
pub live ticked = @included + @added
pub live yes_outcome = outcome(:yes)

pub fn is_added(row: Related) -> Bool {
  @draft.added.get(row.run) is some(answer) and answer == row.answer
}

fn outcome(given: Reply) -> Outcome? {
  outcome_of(
    given, @chosen, @included, @offer, @added, household.timeline, household.findings.verdicts,
  )
}

// What's picked, put off or ticked is known by its run's id and its viewings' positions.
task follow_history {
  restart on household.numbering

  @postponed = []
  open(none)
}

// With none, it goes back to the head of the queue.
pub fn open(id: Size?) {
  (@picked, @latest_draft, @receipt) = (id, Draft { run: none }, none)
}

pub fn toggle_person(id: PersonId) {
  others = @chosen.filter(other => other != id)
  @latest_draft = Draft { ..@draft, chosen: if @chosen.has(id) { others } else { others + [id] } }
}

pub fn set_included(viewings: [Size], is_included: Bool) {
  var next = @draft
  for at in viewings {
    if is_included { _ = next.left_out.swap_remove(at) } else { _ = next.left_out.add(at) }
  }

  @latest_draft = next
}

// Ticks these rows, or unticks them if they're all ticked.
pub fn toggle_added(rows: [Related]) {
  if rows.is_empty() { return }
  were_ticked = rows.all(row => is_added(row))
  var next = @draft
  for row in rows {
    if were_ticked { _ = next.added.swap_remove(row.run) } else { next.added[row.run] = row.answer }
  }

  @latest_draft = next
}

pub fn reply(given: Reply) {
  meant = outcome(given) else return
  if meant.positions().is_empty() { return }

  // If only a part of the run was answered, the rest of it is asked about next.
  rest = if meant.own.size < @unanswered.size { @run?.id } else { none }
  has_added = not @added.is_empty()
  open(rest)
  record(meant, has_added)
}

// The viewings that a reply under Runs covers.
pub fn waiting_in(runs: [Run]) -> List<Size> {
  runs.flat_map(it => queue.unanswered(it, household.answers))
}

// A reply under Runs has no question of its own, and so no guess. All of its runs are added ones.
pub fn outcome_for_runs(given: Reply, people: [PersonId], runs: [Run]) -> Outcome? {
  outcome_of(given, people, [], none, waiting_in(runs), household.timeline, household.answers)
}

pub fn reply_for_runs(given: Reply, people: [PersonId], runs: [Run]) {
  meant = outcome_for_runs(given, people, runs) else return
  if meant.positions().is_empty() { return }

  // A half-made answer in the queue waits, unless this answers its question.
  if @unanswered.any(at => meant.added.free.has(at)) { open(none) }
  record(meant, true)
}

fn record(meant: Outcome, has_added: Bool) {
  before = copy household.findings.verdicts
  household.answer(meant.positions(), meant.answer)
  var new_guesses = 0
  for at, verdict in household.findings.verdicts {
    if before[at] is :open and verdict is :guessed(_) { new_guesses += 1 }
  }

  @receipt = Receipt {
    answer: meant.answer,
    settled: meant.positions().size,
    held_back: if has_added { meant.added.held_back() } else { none },
    new_guesses,
  }
}

pub fn postpone() {
  claim never uses household.answer

  id = @run?.id else return
  @postponed.retain(other => other != id)
  @postponed.push(id)
  open(none)
}

pub fn undo() {
  household.undo_change()
  open(none)
}

pub fn redo() {
  household.redo_change()
  open(none)
}
