// The card that asks who watched one run.
import icons { Icon }
import ../asking
import ../grouping/runs { Run }
import ../household
import ./answer_pad { AnswerPad }
import ./reasons { Reasons }
import ./run_list { RunList }
import ./words { date_span, episode_span, habit_label, viewings_counted }

pub view Question(run: Run) {
  live show = household.grouping.shows[run.show]
  live viewings = asking.asked.map(at => household.timeline.viewings[at])
  live steps = run.plays.filter(play => asking.asked.has(play.at)).map(play => play.step)

  <article class="panel question" aria-label="Question">
    <header key={run.id}>
      <div>
        <h2>{@show.name}</h2>
        <ul class="facts">
          <li><Icon name={icons.tv}/>{habit_label(run.habit)}</li>
          if not @show.is_film() {
            <li><Icon name={icons.list_video}/>{episode_span(@show, @steps)}</li>
          }
          if @viewings.first() is some(first) and @viewings.last() is some(last) {
            <li><Icon name={icons.calendar}/>{date_span(first, last)}</li>
          }
        </ul>
      </div>
      <p class="size">{viewings_counted(asking.included.size)}</p>
    </header>
    <Reasons run={run}/>
    <AnswerPad/>
    <RunList key={run.id}/>
  </article>
}
