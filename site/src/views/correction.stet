// A dialog that answers for viewings that were picked from a history.
import widgets/dialog
import ../household
import ../rules/family { Answer, Audience, PersonId }
import ./conflict { Conflict }
import ./faces { PeoplePicker }
import ./words { viewings_counted }

pub view Correction(positions: List<Size>, on.save, on.close) {
  var ticked = Set<PersonId>()

  live chosen = household.family.people.map(it => it.id).filter(id => @ticked.has(id))
  live has_answers = positions.any(at => household.answers[at] is :answered(_))
  live title = "Answer for {viewings_counted(positions.size)}"

  // With none, their answers are taken back.
  fn save(given: Answer?) {
    if given is some(answer) {
      household.answer(positions, answer)
    } else {
      household.forget(positions)
    }

    on.save()
    on.close()
  }

  <dialog.Dialog aria-label={@title} on.close={on.close()}>
    <form
      class="stack"
      on.submit={if Audience.of(@chosen) is some(audience) { save(Answer.people(audience)) }}
    >
      <h2>{@title}</h2>
      <PeoplePicker
        chosen={@chosen}
        guessed={[]}
        on.toggle={if not @ticked.add(value) { _ = @ticked.swap_remove(value) }}
      />
      <Conflict people={@chosen} positions={positions}/>
      <div class="row">
        <button type="button" on.click={save(Answer.guest)}>"A guest"</button>
        <button type="button" on.click={save(Answer.unassigned)}>"Nobody remembers"</button>
        if @has_answers {
          <button type="button" on.click={save(none)}>"Ask again"</button>
        }
      </div>
      <footer>
        <button type="button" class="ghost" on.click={on.close()}>"Cancel"</button>
        <button class="primary" disabled={@chosen.is_empty()}>"Save"</button>
      </footer>
    </form>
  </dialog.Dialog>
}
