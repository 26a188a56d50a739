// The buttons with which a question is answered, or the rows that are ticked under Runs.
import icons { Icon }
import ../asking
import ../grouping/runs { Run }
import ../guessing/replies { Reply }
import ../household
import ./conflict { Conflict, doubled }
import ./faces { PeopleField, PeoplePicker, Ticks }
import ./forecast { Forecast }
import ./presses { is_deliberate }
import ./words { names }

pub view AnswerPad() {
  live is_empty = asking.ticked.is_empty()
  live yes_count = asking.yes_outcome?.positions().size
  live clashing = doubled(asking.chosen, asking.included)
  live label = if not asking.chosen.is_empty() {
    "{names(asking.chosen, household.family)} watched this"
  } else if asking.offer is some(offer) {
    "Yes, it was {names(offer.audience, household.family)}"
  } else {
    "Pick who watched"
  }

  <div class="pad" on.keydown.enter={if event.repeat { event.prevent_default() }}>
    <PeoplePicker
      chosen={asking.chosen}
      guessed={asking.offer?.audience else []}
      on.toggle={asking.toggle_person(value)}
    />
    <Conflict people={asking.chosen} positions={asking.included}>
      if @clashing.size < asking.ticked.size {
        <button class="small" on.click={asking.set_included(copy @clashing, false)}>
          "Leave those out"
        </button>
      }
    </Conflict>
    // Otherwise every reply answers as many as the card's heading says.
    if not asking.added.is_empty()
        or (@yes_count else asking.included.size) < asking.included.size {
      <Forecast yes={asking.yes_outcome} ticked={asking.ticked.size}/>
    }
    <div class="row">
      <button
        class="primary confirm"
        id="confirm"
        disabled={(@yes_count else 0) == 0}
        on.click={if is_deliberate(event) { asking.reply(:yes) }}
      >
        <Icon name={icons.check}/>{@label}
      </button>
      <button disabled={@is_empty} on.click={if is_deliberate(event) { asking.reply(:guest) }}>
        "A guest"
      </button>
      <button
        disabled={@is_empty}
        data-tip="Put it in the unassigned pile"
        on.click={if is_deliberate(event) { asking.reply(:forgotten) }}
      >
        "Nobody remembers"
      </button>
      <button
        class="ghost end"
        disabled={asking.questions.size == 1 and not asking.is_review}
        on.click={if is_deliberate(event) { asking.postpone() }}
      >
        if asking.is_review { "Keep as it is" } else { "Ask me later" }
      </button>
    </div>
  </div>
}

pub view RunsPad(runs: List<Run>, on.reply) {
  var ticks = Ticks()

  live chosen = @ticks.people()
  live yes = asking.outcome_for_runs(:yes, @chosen, runs)
  live waiting = asking.waiting_in(runs).size

  fn reply(given: Reply, click: PointerEvent) {
    if not is_deliberate(click) { return }
    asking.reply_for_runs(given, @chosen, runs)
    on.reply()
  }

  <section class="pad" aria-label="Answer for the ticked runs">
    <PeopleField ticks={edit @ticks}/>
    if @waiting == 0 {
      <p class="muted" role="status">"These all have answers. To change one, pick its title."</p>
    } else {
      <Forecast yes={@yes} ticked={@waiting}/>
    }
    <div class="row">
      <button
        class="primary confirm"
        disabled={(@yes?.positions().size else 0) == 0}
        on.click={reply(:yes, event)}
      >
        <Icon name={icons.check}/>
        if @chosen.is_empty() {
          "Pick who watched"
        } else {
          "{names(@chosen, household.family)} watched these"
        }
      </button>
      <button disabled={@waiting == 0} on.click={reply(:guest, event)}>"A guest"</button>
      <button disabled={@waiting == 0} on.click={reply(:forgotten, event)}>
        "Nobody remembers"
      </button>
    </div>
  </section>
}
