// Divides a family's shared viewing history into personal profiles.
import ./household
import ./views/welcome { Welcome }
import ./views/words { viewings_counted }

view Page() {
  <div class="app">
    if household.history.viewings.is_empty() {
      <Welcome/>
    } else {
      <h1>"{viewings_counted(household.tally.open)} in {household.grouping.runs.size} runs"</h1>
    }
  </div>
}
