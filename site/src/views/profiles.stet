// A profile for each person, and the piles for guests and for what's unassigned.
import widgets/tabs
import ../household
import ../profiles/bookmarks { bookmarks }
import ../rules/piles { Pile, is_in, viewings_in }
import ../rules/verdicts { Verdict }
import ../rules/viewing { hour }
import ./faces { Face, shade }
import ./history_table { HistoryTable }
import ./overview
import ./plot { Plot }
import ./up_next { UpNext }
import ./words { pile_name }

pub view Profiles() {
  var picked: Pile? = none

  live piles: List<Pile> =
    household.family.people.map(it => Pile.person(it.id)) + [Pile.guests, Pile.unassigned]

  // Undo may take away the person who was picked.
  live pile = @piles.first_where(it => it == @picked) else @piles[0]

  <div class="profiles">
    <tabs.Tabs
      id="piles"
      class="piles"
      aria-label="Profiles"
      items={@piles}
      selected={@pile}
      on.select={@picked = value}
    >
      view label(pile) {
        if pile is :person(id) and household.family.person(id) is some(person) {
          <Face person={person}/>
        }
        <span class="name">{pile_name(pile, household.family)}</span> " "
        <span class="count">
          {household.findings.verdicts.count(it => is_in(it, pile)).with_commas()}
        </span>
      }
    </tabs.Tabs>
    <tabs.Panel id="piles" class="pile"><Profile key={@pile} pile={@pile}/></tabs.Panel>
  </div>
}

view Profile(pile: Pile) {
  live verdicts = household.findings.verdicts
  live positions = viewings_in(pile, @verdicts)
  live person = if pile is :person(id) { household.family.person(id) } else { none }
  live name = pile_name(pile, household.family)

  <div class="profile shade-{@person.map(shade) else 0}">
    <section class="panel">
      <header>
        <h2>{@name}</h2>
        <Figures pile={pile} positions={@positions}/>
      </header>
      <Plot
        class="calendar"
        chart={overview.calendar}
        verdicts={@verdicts.map(it => seen_from(pile, it))}
        family={household.family}
        asked={if pile == :unassigned { @positions } else { [] }}
        label="{@name}: viewings by date and time of day"
      />
    </section>
    if pile is :person(id) {
      <section class="panel">
        <h3>"Up next"</h3>
        <UpNext
          bookmarks={bookmarks(
            id, household.grouping.shows, household.timeline.viewings, @verdicts,
          )}
        />
      </section>
    }
    <section class="panel">
      <h3>"History"</h3>
      // A paste may move the viewings along the timeline, and a selection can't outlast that.
      <HistoryTable key={household.order} name={@name} positions={@positions}/>
    </section>
  </div>
}

// On a profile's calendar, only its own viewings have a color.
fn seen_from(pile: Pile, verdict: Verdict) -> Verdict {
  if not is_in(verdict, pile) { return :answered(:unassigned) }
  :person(id) = pile else return verdict
  if verdict is :guessed(_) { :guessed([id]) } else { :answered(:people([id])) }
}

view Figures(pile: Pile, positions: List<Size>) {
  <dl class="figures">
    for (label, figure) in figures(pile, positions) key label {
      <div><dt>{label}</dt><dd>{figure.with_commas()}</dd></div>
    }
  </dl>
}

fn figures(pile: Pile, positions: [Size]) -> List<(Text, Int)> {
  verdicts = positions.map(at => household.findings.verdicts[at])
  guessed = verdicts.count(it => it is :guessed(_))
  open = verdicts.count(it => it is :open)
  var found: List<(Text, Int)> = match pile {
    :person(_) => [
      ("Answered", verdicts.size - guessed),
      ("Guessed", guessed),
      ("With others", verdicts.count(it => it.watchers().size > 1)),
    ]
    :guests => [("Answered", verdicts.size)]
    :unassigned => [("Still in the queue", open), ("Nobody remembers", verdicts.size - open)]
  }

  // The hours are left out unless the history gave every length.
  lengths = positions.filter_map(at => household.timeline.viewings[at].seconds)
  if lengths.size == positions.size {
    found.push(("Hours", (lengths.sum(it => Int(it)) + hour / 2) / hour))
  }

  found
}
