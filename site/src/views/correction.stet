// A dialog that answers for viewings that were picked from a history.
import widgets/dialog
import ../guessing/replies { Reply, understand }
import ../household
import ./conflict { Conflict }
import ./faces { PeopleField, Ticks }
import ./words { viewings_counted }

pub view Correction(positions: List<Size>, on.save, on.close) {
  var ticks = Ticks()

  live chosen = @ticks.people()
  live has_answers = positions.any(at => household.answers[at] is :answered(_))
  live title = "Answer for {viewings_counted(positions.size)}"

  fn save(reply: Reply) {
    said = understand(reply, @chosen, positions, none) else return
    household.answer(said.positions, said.answer)
    finish()
  }

  fn take_back() {
    household.forget(positions)
    finish()
  }

  fn finish() {
    on.save()
    on.close()
  }

  <dialog.Dialog aria-label={@title} on.close={on.close()}>
    <form class="stack" on.submit={save(:yes)}>
      <h2>{@title}</h2>
      <PeopleField ticks={edit @ticks}/>
      <Conflict people={@chosen} positions={positions}/>
      <div class="row">
        <button type="button" on.click={save(:guest)}>"A guest"</button>
        <button type="button" on.click={save(:forgotten)}>"Nobody remembers"</button>
        if @has_answers {
          <button type="button" on.click={take_back()}>"Ask again"</button>
        }
      </div>
      <footer>
        <button type="button" class="ghost" on.click={on.close()}>"Cancel"</button>
        <button class="primary" disabled={@chosen.is_empty()}>"Save"</button>
      </footer>
    </form>
  </dialog.Dialog>
}
