// The buttons with which a question is answered.
import icons { Icon }
import ../asking
import ../household
import ./conflict { Conflict, doubled }
import ./faces { PeoplePicker }
import ./forecast { Forecast }
import ./presses { is_deliberate }
import ./words { names }

pub view AnswerPad() {
  live is_empty = asking.ticked.is_empty()
  live yes_count = asking.yes_outcome?.positions().size
  live clashing = doubled(asking.chosen, asking.included)
  live label = if not asking.chosen.is_empty() {
    "{names(asking.chosen, household.family)} watched this"
  } else if asking.offer is some(offer) {
    "Yes, it was {names(offer.audience, household.family)}"
  } else {
    "Pick who watched"
  }

  <div class="pad" on.keydown.enter={if event.repeat { event.prevent_default() }}>
    <PeoplePicker
      chosen={asking.chosen}
      guessed={asking.offer?.audience else []}
      on.toggle={asking.toggle_person(value)}
    />
    <Conflict people={asking.chosen} positions={asking.included}>
      if @clashing.size < asking.ticked.size {
        <button class="small" on.click={asking.set_included(copy @clashing, false)}>
          "Leave those out"
        </button>
      }
    </Conflict>
    // Otherwise every reply answers as many as the card's heading says.
    if not asking.added.is_empty() or (@yes_count else asking.included.size) < asking.included.size {
      <Forecast yes={asking.yes_outcome} ticked={asking.ticked.size}/>
    }
    <div class="row">
      <button
        class="primary confirm"
        id="confirm"
        disabled={(@yes_count else 0) == 0}
        on.click={if is_deliberate(event) { asking.reply(:yes) }}
      >
        <Icon name={icons.check}/>{@label}
      </button>
      <button disabled={@is_empty} on.click={if is_deliberate(event) { asking.reply(:guest) }}>
        "A guest"
      </button>
      <button
        disabled={@is_empty}
        data-tip="Put it in the unassigned pile"
        on.click={if is_deliberate(event) { asking.reply(:forgotten) }}
      >
        "Nobody remembers"
      </button>
      <button
        class="ghost end"
        disabled={asking.questions.size == 1 and not asking.is_review}
        on.click={if is_deliberate(event) { asking.postpone() }}
      >
        if asking.is_review { "Keep as it is" } else { "Ask me later" }
      </button>
    </div>
  </div>
}
