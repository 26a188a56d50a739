// The card that asks who watched one run.
import icons { Icon }
import locale
import ../asking
import ../drawing/charts
import ../grouping/runs { Run }
import ../household
import ../rules/viewing { usual_start }
import ./answer_pad { AnswerPad }
import ./plot { Plot }
import ./reasons { Reasons }
import ./related_lists { RelatedLists }
import ./run_list { RunList }
import ./shares { Shares }
import ./words { date_span, episode_span, habit_label, viewings_counted }

// Focus alone may leave the page scrolled, with the card's title out of view.
pub fn go_to_card() {
  Window.focus("question")
  Window.scroll("html", 0, 0)
}

pub view Question(run: Run) {
  live show = household.grouping.shows[run.show]
  live staircase = charts.staircase(@show, household.timeline.viewings)
  live viewings = asking.asked.map(at => household.timeline.viewings[at])
  live steps = run.plays.filter(play => asking.asked.has(play.at)).map(play => play.step)
  live size = if not asking.added.is_empty() and asking.yes_outcome is some(outcome) {
    outcome.positions().size
  } else {
    asking.ticked.size
  }

  <article class="panel question" id="question" tabindex="-1" aria-label="Question">
    <header key={run.id}>
      <div>
        <h2>{@show.name}</h2>
        <ul class="facts">
          <li><Icon name={icons.tv}/>{habit_label(run.habit)}</li>
          if usual_start(@viewings) is some(start) {
            <li class="usual"><Icon name={icons.clock}/>"About {locale.time(start)}"</li>
          }
          if not @show.is_film() {
            <li><Icon name={icons.list_video}/>{episode_span(@show, @steps)}</li>
          }
          if @viewings.first() is some(first) and @viewings.last() is some(last) {
            <li><Icon name={icons.calendar}/>{date_span(first, last)}</li>
          }
        </ul>
      </div>
      <p class="size">{viewings_counted(@size)}</p>
    </header>
    <div class="middle">
      <div class="evidence">
        if @show.episodes.size > 1 {
          <Plot
            class="staircase"
            chart={@staircase}
            verdicts={household.findings.verdicts}
            family={household.family}
            asked={asking.ticked}
            label="Every viewing of {@show.name} by date and episode, with what's ticked lit up"
          />
        }
        <Reasons run={run}/>
      </div>
      <RelatedLists key={run.id}/>
    </div>
    if asking.is_review {
      <p class="said">"You said: " <Shares positions={run.positions()}/></p>
    }
    <AnswerPad/>
    <RunList key={run.id}/>
  </article>
}
