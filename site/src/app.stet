// Divides a family's shared viewing history into personal profiles.
import widgets/dialog
import widgets/toasts
import widgets/tooltips
import ./asking
import ./guessing/replies
import ./household
import ./rules/family { Family }
import ./views/correction
import ./views/presses
import ./views/welcome { Welcome }
import ./views/workspace { Workspace }

// Only a person's reply saves an answer: one in the queue, under Runs, or in the dialog that
// corrects a history.
claim never uses Family.answer except [household.answer]

claim never uses household.answer except [
  asking.reply,
  asking.reply_for_runs,
  correction.Correction,
]

// It takes a click or a key to reply in the queue or under Runs.
claim before asking.reply(_) { is_pressed() }
claim before asking.reply_for_runs(_, _, _) { is_pressed() }

// What's saved is what the reply meant, and a guess can be on offer only with a click or a key.
claim before household.answer(positions, answer) {
  any replies.understand(_, _, _, offer) returned some(said) {
    offer is none and said.positions == positions and said.answer == answer
  }
    or (is_pressed() and any replies.outcome_of returned some(meant) {
      meant.positions() == positions and meant.answer == answer
    })
}

claim before Family.answer(_, _, answer) {
  any replies.understand returned some(said) { said.answer == answer }
}

spec fn is_pressed() -> Bool {
  presses.is_deliberate returned true or presses.is_fresh returned true
}

view Page() {
  live has_history = not household.history.viewings.is_empty()

  <div class="app" on.keydown={if @has_history { workspace.press(event) }}>
    if household.is_damaged {
      <p class="alert warning" role="alert">
        "Some of what this browser had saved can't be read, so that part starts afresh."
      </p>
    }
    if @has_history { <Workspace/> } else { <Welcome/> }
    <dialog.ConfirmDialog/>
    <toasts.ToastList/>
    <tooltips.Tooltips/>
  </div>
}
