// The buttons with which a question is answered.
import icons { Icon }
import ../asking
import ../household
import ./conflict { Conflict, doubled }
import ./faces { PeoplePicker }
import ./presses { is_deliberate }
import ./words { names }

pub view AnswerPad() {
  live is_empty = asking.included.is_empty()
  live clashing = doubled(asking.chosen, asking.included)
  live label = if not asking.chosen.is_empty() {
    "{names(asking.chosen, household.family)} watched this"
  } else if asking.offer is some(offer) {
    "Yes, it was {names(offer.audience, household.family)}"
  } else {
    "Pick who watched"
  }

  <div class="pad" on.keydown.enter={if event.repeat { event.prevent_default() }}>
    <PeoplePicker
      chosen={asking.chosen}
      guessed={asking.offer?.audience else []}
      on.toggle={asking.toggle_person(value)}
    />
    <Conflict people={asking.chosen} positions={asking.included}>
      if @clashing.size < asking.included.size {
        <button class="small" on.click={asking.set_included(copy @clashing, false)}>
          "Leave those out"
        </button>
      }
    </Conflict>
    <div class="row">
      <button
        class="primary confirm"
        id="confirm"
        disabled={@is_empty or (asking.chosen.is_empty() and asking.offer is none)}
        on.click={if is_deliberate(event) { asking.reply(:yes) }}
      >
        <Icon name={icons.check}/>{@label}
      </button>
      <button disabled={@is_empty} on.click={if is_deliberate(event) { asking.reply(:guest) }}>
        "A guest"
      </button>
      <button
        disabled={@is_empty}
        data-tip="Put it in the unassigned pile"
        on.click={if is_deliberate(event) { asking.reply(:forgotten) }}
      >
        "Nobody remembers"
      </button>
      <button
        class="ghost end"
        disabled={asking.questions.size == 1 and not asking.is_review}
        on.click={if is_deliberate(event) { asking.postpone() }}
      >
        if asking.is_review { "Keep as it is" } else { "Ask me later" }
      </button>
    </div>
  </div>
}
