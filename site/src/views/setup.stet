// The screen for the family's people, its screens and its history.
import widgets/dialog
import widgets/toasts
import ../household
import ./paste_form { PasteForm }
import ./people { People }
import ./screen_list { ScreenList }
import ./words { counted, date_span, viewings_counted }

// `on.done` means that they're ready to go on to the questions.
pub view Setup(on.done) {
  <div class="setup">
    <section class="panel stack">
      <h2>"Who's in the family?"</h2>
      <p class="muted">"Add everyone who wants a profile. Visitors can be answered as guests."</p>
      <People/>
      <button class="primary" disabled={household.family.people.is_empty()} on.click={on.done()}>
        "Go to the questions"
      </button>
    </section>
    <ScreenList/>
    <section class="panel stack">
      <h2>"The history"</h2>
      if household.timeline.viewings is [first, ..]
          and household.timeline.viewings.last() is some(last) {
        <p class="muted summary">
          "{viewings_counted(household.timeline.viewings.size)} in "
          "{counted(household.grouping.runs.size, "run", "runs")}, {date_span(first, last)}."
        </p>
      }
      if household.history.is_sample {
        <p>"This family is made up. Erase it to paste a history of your own."</p>
      } else {
        <details>
          <summary>"Add a newer history"</summary>
          <p class="muted note">
            "Your answers are kept, and viewings that are already here are skipped."
          </p>
          <PasteForm on.added={announce(value)}/>
        </details>
      }
      <button class="danger" on.click={await erase()}>"Erase everything"</button>
    </section>
  </div>
}

fn announce(added: Int) {
  news = if added == 0 { "The history is up to date." } else { "Added {viewings_counted(added)}." }
  toasts.show(news, kind: :success)
}

fn erase() {
  detail = "The history, the people, the screens' names and every answer will be gone from this "
    + "browser. This can't be undone."
  if await dialog.confirm(
    "Erase everything?",
    detail: detail,
    accept: "Erase",
    is_destructive: true,
  ) {
    household.erase()
  }
}
