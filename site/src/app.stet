// Divides a family's shared viewing history into personal profiles.
import widgets/dialog
import widgets/toasts
import widgets/tooltips
import ./household
import ./views/welcome { Welcome }
import ./views/workspace { Workspace }

view Page() {
  <div class="app">
    if household.history.viewings.is_empty() { <Welcome/> } else { <Workspace/> }
    <dialog.ConfirmDialog/>
    <toasts.ToastList/>
    <tooltips.Tooltips/>
  </div>
}
