// Every run, so that any of them can be answered out of turn or changed.
import fields
import extra/data_table { DataTable, column }
import ../asking
import ../grouping/runs { Run }
import ../household
import ./answer_pad { RunsPad }
import ./forecast { ReceiptNote }
import ./shares { Shares, shares }
import ./words { episode_span, verdict_label }

data Summary { id: Int, show: Text, episodes: Text, screen: Text, part: Text, size: Int, who: Text }
Summary is fields.Fields

fn summarize(run: Run) -> Summary {
  show = household.grouping.shows[run.show]
  Summary {
    id: run.id,
    show: show.name,
    episodes: if show.is_film() {
      "Film"
    } else {
      episode_span(show, run.plays.map(play => play.step))
    },
    screen: run.habit.screen,
    part: run.habit.part.label,
    size: run.plays.size,
    who: shares(run.positions())
      .map(((verdict, _)) => verdict_label(verdict, household.family))
      .join(", "),
  }
}

// `on.open` gives the id of the run that was picked.
pub view RunsTable(on.open: Size) {
  var has_replied = false

  live columns = [
    column("show", "Title", cell_class: "card-top"),
    column("episodes", "Episodes", sortable: false),
    column("screen", "Screen", filter: true),
    column("part", "Time of day", filter: true),
    column("size", "Viewings"),
    column("who", "Watched by", cell_class: "wrap"),
  ]
  live table = data_table.table(
    household.grouping.runs.map(summarize),
    it => "{it.id}",
    @columns,
    default_sort: "-size",
    selectable: true,
  )

  // This leaves out the rows that a search or a filter hides.
  live ticked = @table.selected_rows().map(row => household.grouping.runs[row.id])
  live matching = @table.total else 0
  live is_all_ticked = @matching > 0 and @ticked.size == @matching

  // A row is known by its run's number, which a paste may give to another run.
  task follow_history {
    restart on household.numbering

    @table.clear_selection()
  }

  <section class="panel stack">
    <h2>"Every run"</h2>
    <p class="muted">
      "Pick one to answer it now, or to change what you said. Tick several to answer them together."
    </p>
    <DataTable table={@table} label="Runs">
      view cell(row, field) {
        run = household.grouping.runs.get(row.id) else return
        match field {
          "show" => <button class="plain row-link" on.click={on.open(run.id)}>{row.show}</button>
          "who" => <Shares positions={run.positions()}/>
          else => "{@table.cell_text(row, field)}"
        }
      }
      view buttons() {
        <button
          disabled={@matching == 0}
          on.click={if @is_all_ticked { @table.clear_selection() } else { @table.select_all() }}
        >
          if @is_all_ticked { "Untick all" } else { "Tick all {@matching.with_commas()}" }
        </button>
      }
    </DataTable>
    <ReceiptNote receipt={if @has_replied and @ticked.is_empty() { asking.receipt } else { none }}/>
    if not @ticked.is_empty() {
      <RunsPad
        runs={@ticked}
        on.reply={
          @has_replied = true
          @table.clear_selection()
        }
      />
    }
  </section>
}
