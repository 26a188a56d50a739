// The history's screens, each with a field for what the family calls it.
import locale
import ../household
import ../rules/screens { count_by_screen }
import ../rules/viewing { Viewing, unknown_screen }
import ./words { viewings_counted }

fn busiest_first(viewings: [Viewing]) -> List<(Text, Int)> {
  var rows = count_by_screen(viewings).map((screen, count) => (screen, count))
  locale.sort_by(edit rows, row => row.0)
  rows.sorted_by(row => -row.1)
}

pub view ScreenList() {
  live rows = busiest_first(household.history.viewings)

  if not @rows.is_empty() {
    <section class="panel stack screens">
      <h2>"What do you call your screens?"</h2>
      <p class="muted">
        "Screens with the same name share their runs and guesses. Leave a name blank to use the "
        "history's."
      </p>
      <ul>
        for (screen, count) in @rows key screen { <Row screen={screen} count={count}/> }
      </ul>
    </section>
  }
}

view Row(screen: Str, count: Int) {
  var is_refused = false

  <li>
    <label>
      <span><strong>{screen}</strong> " " <small>{viewings_counted(count)}</small></span>
      <input
        aria-label="Our name for {screen}"
        placeholder="Our name"
        autocomplete="off"
        value={household.screen_names.given.get(screen) else ""}
        on.change={@is_refused = not household.name_screen(screen, value)}
      />
    </label>
    if @is_refused {
      <p class="danger" role="alert">
        "“{unknown_screen}” is kept for viewings that have no screen. Choose another name."
      </p>
    }
  </li>
}
