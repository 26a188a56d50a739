// A pile's viewings, to search, download and correct.
import browser
import fields
import icons { Icon }
import extra/data_table { DataTable, FilterOption, column }
import ../household
import ../profiles/download { Status, history_csv, status_of }
import ./correction { Correction }
import ./faces { VerdictTag }
import ./words { episode_label, verdict_label, viewings_counted, when_label }

// `at` is the position in the timeline, so sorting by it sorts by time.
data Entry { at: Int, show: Text, episode: Text, screen: Text, who: Text, status: Status }
Entry is fields.Fields

fn entry(at: Size) -> Entry {
  (viewing, verdict) = (household.timeline.viewings[at], household.findings.verdicts[at])
  Entry {
    at,
    show: viewing.show,
    episode: episode_label(viewing),
    screen: household.screen_names.name_of(viewing.screen),
    who: verdict_label(verdict, household.family),
    status: status_of(verdict),
  }
}

pub view HistoryTable(name: Str, positions: List<Size>) {
  var correcting: List<Size>? = none

  live columns = [
    column("show", "Title", filter: true, cell_class: "card-top"),
    column("episode", "Episode"),
    column("at", "When", cell_class: "when", searchable: false),
    column("screen", "Screen", filter: true),
    column("who", "Watched by"),
    column("status", "Status", options: Status.all.map(it => FilterOption {
      value: it.name,
      label: it.label,
    })),
  ]
  live table = data_table.table(
    positions.map(entry),
    it => "{it.at}",
    @columns,
    default_sort: "-at",
    selectable: true,
  )
  live selected: List<Size> = @table.selected_rows().map(it => it.at)

  fn download() {
    text = history_csv(
      positions, household.timeline.viewings, household.findings.verdicts, household.family,
    )
    household.note_download()
    Files.download(File([text], "{name} - viewing history.csv"))
  }

  <DataTable table={@table} label="{name}: history" empty="Nothing here yet.">
    view cell(row, field) {
      match field {
        "at" => if household.timeline.viewings.get(row.at) is some(viewing) {
          {when_label(viewing)}
        }
        "who" => <VerdictTag verdict={household.findings.verdicts.get(row.at) else :open}/>
        "status" => "{row.status.label}"
        else => "{@table.cell_text(row, field)}"
      }
    }
    view buttons() {
      if not @selected.is_empty() {
        <button class="primary" on.click={@correcting = @selected}>
          "Answer for {viewings_counted(@selected.size)}"
        </button>
      }
      <button disabled={positions.is_empty()} on.click={download()}>
        <Icon name={icons.download}/>"Download"
      </button>
    }
  </DataTable>
  if @correcting is some(chosen) {
    <Correction
      positions={chosen}
      on.close={@correcting = none}
      on.save={@table.clear_selection()}
    />
  }
}
