// The whole history in one picture, which takes on the family's colors as they answer.
import ../asking
import ../drawing/charts
import ../household
import ./faces { shade }
import ./plot { Plot }

pub live calendar = charts.calendar(household.timeline.viewings)

pub view Overview() {
  live tally = household.tally

  <section class="panel overview" aria-label="Progress">
    <div class="top">
      <ul class="tally">
        <li><strong>{@tally.answered.with_commas()}</strong> " answered"</li>
        <li><strong>{@tally.guessed.with_commas()}</strong> " guessed"</li>
        <li><strong>{(@tally.open + @tally.set_aside).with_commas()}</strong> " unassigned"</li>
      </ul>
      <Legend/>
    </div>
    <Plot
      class="calendar"
      chart={@calendar}
      verdicts={household.findings.verdicts}
      family={household.family}
      asked={asking.ticked}
      label="Every viewing by date and time of day, colored by who watched"
    />
  </section>
}

view Legend() {
  <ul class="legend" aria-label="Colors">
    for person in household.family.people { <li class="shade-{shade(person)}">{person.name}</li> }
    <li class="guest">"Guest"</li>
    <li class="faint">"Faint is a guess"</li>
    if asking.run is not none {
      <li class="asked">
        if asking.added.is_empty() { "This run" } else { "These runs" }
      </li>
    }
  </ul>
}
