// The other runs that can be ticked, so that the reply to a question answers them too.
import widgets/shortcuts { KeyCaps, Keys }
import ../asking
import ../guessing/related { Related, Relation }
import ../household
import ./shares { Shares }
import ./words { counted, date_span, episode_span, habit_label, viewings_counted }

// A longer list draws only the rows that are in view, since a short export can have thousands.
const most_drawn_whole = 50

table heading(relation: Relation) -> Str {
  :chain  => "Same chain of episodes"
  :series => "Rest of the series"
  :films  => "Films on this screen at this time of day"
}

fn key_for(relation: Relation) -> Keys {
  if relation == :series { "s" } else { "a" }
}

pub view RelatedLists() {
  if not asking.related.is_empty() {
    <div class="related">
      for relation in Relation.all { <RelatedList relation={relation}/> }
    </div>
  }
}

view RelatedList(relation: Relation) {
  live rows = asking.related.filter(row => row.relation == relation)
  live action = if @rows.all(row => asking.is_added(row)) { "Untick all" } else { "Tick all" }

  if not @rows.is_empty() {
    <section class="related-{relation.name}" aria-label={heading(relation)}>
      <div class="top">
        <h3>{heading(relation)} " " <small>{counted(@rows.size, "run", "runs")}</small></h3>
        <button
          class="small"
          aria-label="{@action}: {heading(relation)}"
          on.click={asking.toggle_added(@rows)}
        >
          {@action}<span class="wide-only"><KeyCaps keys={key_for(relation)}/></span>
        </button>
      </div>
      <div class="rows">
        if @rows.size <= most_drawn_whole {
          for row in @rows { <Row row={row}/> }
        } else {
          for row in @rows row_height 48 { <Row row={row}/> }
        }
      </div>
    </section>
  }
}

view Row(row: Related) {
  live run = household.grouping.runs[row.run]
  live show = household.grouping.shows[@run.show]
  live listed = Set.of(row.positions)
  live steps = @run.plays.filter(play => @listed.has(play.at)).map(play => play.step)
  live dates = date_span(
    household.timeline.viewings[row.positions[0]],
    household.timeline.viewings[row.positions[row.positions.size - 1]],
  )

  <label>
    <input type="checkbox" checked={asking.is_added(row)} on.change={asking.toggle_added([row])}/>
    <strong>
      if @show.is_film() { {@show.name} } else { {episode_span(@show, @steps)} }
    </strong>
    <span class="count">{viewings_counted(row.positions.size)}</span>
    <span class="muted">"{habit_label(@run.habit)} · {@dates}"</span>
    <Shares positions={row.positions}/>
  </label>
}
