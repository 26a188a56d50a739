// Divides a family's shared viewing history into personal profiles.
import widgets/dialog
import widgets/toasts
import widgets/tooltips
import ./household
import ./views/welcome { Welcome }
import ./views/workspace { Workspace }

view Page() {
  live has_history = not household.history.viewings.is_empty()

  <div class="app" on.keydown={if @has_history { workspace.press(event) }}>
    if household.is_damaged {
      <p class="alert warning" role="alert">
        "Some of what this browser had saved can't be read, so that part starts afresh."
      </p>
    }
    if @has_history { <Workspace/> } else { <Welcome/> }
    <dialog.ConfirmDialog/>
    <toasts.ToastList/>
    <tooltips.Tooltips/>
  </div>
}
