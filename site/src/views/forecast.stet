// How many viewings a reply answers and how many it holds back, before it's given and after.
import ../asking { Receipt }
import ../guessing/replies { Outcome }
import ../household
import ./words { answer_label, counted, names, viewings_counted }

// `yes` is none until there's someone to say yes to. The other replies answer all that's `ticked`.
pub view Forecast(yes: Outcome?, ticked: Size) {
  <div class="forecast" role="status">
    if yes is some(outcome) {
      (count, sifted, people) = (outcome.positions().size, outcome.added, outcome.answer.watchers())
      who = names(people, household.family)
      held_back = if sifted.free.size + sifted.held_back() == 0 { none } else { sifted.held_back() }
      <p>
        <strong>
          "{who}: {viewings_counted(count)} will be answered{held_back_phrase(held_back)}."
        </strong>
      </p>
      if not sifted.beside_answers.is_empty() {
        whom = if people.size == 1 { who } else { "one of them" }
        <p>"{played(sifted.beside_answers)} a viewing that's already answered for {whom}."</p>
      }
      if not sifted.beside_reply.is_empty() {
        <p>"{played(sifted.beside_reply)} another viewing in this reply."</p>
      }
      if count != ticked {
        <p>"“A guest” or “Nobody remembers” answers {ticked.with_commas()}."</p>
      }
    } else {
      <p><strong>"{viewings_counted(ticked)} will be answered."</strong></p>
    }
  </div>
}

fn played(held: [Size]) -> Text { "{counted(held.size, "was", "were")} on at the same time as" }

fn held_back_phrase(count: Int?) -> Text {
  match count {
    none => ""
    some(0) => ", and none held back"
    some(held) => ", and {held.with_commas()} held back"
  }
}

pub view ReceiptNote(receipt: Receipt?) {
  <p class="receipt" role="status">
    if receipt is some(given) { {describe(given)} }
  </p>
}

fn describe(receipt: Receipt) -> Text {
  who = answer_label(receipt.answer, household.family)
  settled =
    "{who}: {viewings_counted(receipt.settled)} settled{held_back_phrase(receipt.held_back)}."
  if receipt.new_guesses == 0 { return settled }
  "{settled} That let us guess {receipt.new_guesses.with_commas()} more."
}
