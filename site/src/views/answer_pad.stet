// The buttons with which a question is answered.
import icons { Icon }
import ../asking
import ../household
import ./faces { PeoplePicker }
import ./words { names, viewings_counted }

// The second click of a double click would land on the next question, which nobody has read.
fn is_deliberate(click: PointerEvent) -> Bool { click.click_count <= 1 }

pub view AnswerPad() {
  live is_empty = asking.included.is_empty()
  live label = if not asking.chosen.is_empty() {
    "{names(asking.chosen, household.family)} watched this"
  } else if asking.offer is some(offer) {
    "Yes, it was {names(offer.audience, household.family)}"
  } else {
    "Pick who watched"
  }

  <div class="pad">
    <PeoplePicker
      chosen={asking.chosen}
      guessed={asking.offer?.audience else []}
      on.toggle={asking.toggle_person(value)}
    />
    if not asking.conflicts.is_empty() { <Conflict/> }
    <div class="row">
      <button
        class="primary confirm"
        id="confirm"
        disabled={@is_empty or (asking.chosen.is_empty() and asking.offer is none)}
        on.click={if is_deliberate(event) { asking.confirm() }}
      >
        <Icon name={icons.check}/>{@label}
      </button>
      <button disabled={@is_empty} on.click={if is_deliberate(event) { asking.answer(:guest) }}>
        "A guest"
      </button>
      <button
        disabled={@is_empty}
        data-tip="Put it in the unassigned pile"
        on.click={if is_deliberate(event) { asking.answer(:unassigned) }}
      >
        "Nobody remembers"
      </button>
      <button
        class="ghost end"
        disabled={asking.questions.size == 1 and not asking.is_review}
        on.click={if is_deliberate(event) { asking.postpone() }}
      >
        if asking.is_review { "Keep as it is" } else { "Ask me later" }
      </button>
    </div>
  </div>
}

// Unlike a guess, an answer may put someone at two screens, since a TV can be left on.
view Conflict() {
  live who = names(asking.conflicts.map(it => it.0), household.family)
  live viewings = asking.included.filter(at => asking.conflicts.any(it => it.1.has(at)))

  <div class="alert warning conflict" role="alert">
    <span>"That puts {@who} at two screens at once for {viewings_counted(@viewings.size)}."</span>
    if @viewings.size < asking.included.size {
      <button class="small" on.click={asking.set_included(copy @viewings, false)}>
        "Leave those out"
      </button>
    }
  </div>
}
