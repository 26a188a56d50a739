// What the page has noticed about a run, and why it guesses as it does.
import icons { Icon }
import locale
import ../asking
import ../grouping/runs { Run }
import ../guessing/clues { Clue }
import ../guessing/guesses { Objection }
import ../guessing/suggestion { Suggestion }
import ../household
import ./words { counted, names, viewings_counted }

const most_clues_shown = 2

pub view Reasons(run: Run) {
  <div class="reasons">
    // This comes before the guess, which could push it under the answer buttons.
    if fork_sentence(run) is some(sentence) {
      <p class="noticed">
        <Icon name={icons.split}/>
        <span><strong>"Two people were at different points."</strong> " {sentence}"</span>
      </p>
    }
    if asking.offer is some(offer) { <Offer run={run} offer={offer}/> }
    for i, objection in asking.opinion?.objections else [] key i {
      <p class="noticed"><Icon name={icons.user_x}/><span>{objection_sentence(objection)}</span></p>
    }
  </div>
}

view Offer(run: Run, offer: Suggestion) {
  live who = names(offer.audience, household.family)
  live party = if offer.audience.size == 1 { "{@who} alone" } else { "{@who} together" }
  live held_back = asking.included.size - offer.positions.size
  live clues: List<Clue> = offer.basis?.clues.filter(clue => clue.count > 0) else []
  live is_strong = offer.basis?.is_strong() else false

  <section class="offer" aria-label="Guess">
    <h3>
      <Icon name={icons.sparkles}/>if @is_strong { "Strong guess: {@who}" } else { "Guess: {@who}" }
    </h3>
    for clue in @clues[..min(@clues.size, most_clues_shown)] key clue.link {
      <p>{clue_sentence(clue, @party, run)}</p>
    }
    if @clues.is_empty() { <p>"Nobody else fits as well."</p> }
    if @held_back > 0 {
      <p>
        "Held back for {viewings_counted(@held_back)}, since nobody is guessed at two screens at once."
      </p>
    }
  </section>
}

fn fork_sentence(run: Run) -> Text? {
  fork = try household.grouping.fork(run, household.timeline.viewings)
  episodes = household.grouping.shows[run.show].episodes
  date = locale.date(household.timeline.viewings[fork.here.at].date())
  here = episodes[fork.here.step].label()
  "Around {date} this run was at {here}, and someone else was at {episodes[fork.elsewhere.step].label()}."
}

fn objection_sentence(objection: Objection) -> Text {
  name = names([objection.person], household.family)
  match objection.doubt {
    :other_screen(times) => "{name} was at another screen during {times} of these."
    :other_point => "{name} was at another point in this series."
  }
}

fn clue_sentence(clue: Clue, who: Str, run: Run) -> Text {
  topic = match clue.link {
    :chain => "in this chain of episodes"
    :habit => "on {run.habit.screen} {run.habit.part.phrase}"
    :screen => "on {run.habit.screen} at any time"
    :show => "of {household.grouping.shows[run.show].name}"
  }

  "{who} watched {clue.count.with_commas()} of the {counted_answers(clue.total)} {topic}."
}

fn counted_answers(count: Int) -> Text { counted(count, "answered viewing", "answered viewings") }
