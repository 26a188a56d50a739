// The box that a history is pasted into, with an account of what would be added.
import icons { Icon }
import locale
import uploads
import ../household
import ../reading/adding { Addition, Known, Pasted }
import ../reading/paste { Reading, read_history }
import ../reading/times { DateOrder }
import ../rules/viewing { unknown_screen }
import ./words { counted, date_span, viewings_counted }

const example = """
  Date, Title, Screen, Minutes
  2025-03-04 20:15, Harbor Lights S2 E3, Living room TV, 45
  2025-03-04 20:30, Orbit Nine S1 E7, Laptop, 43
  """

const most_bad_lines_shown = 5

fn offset_at(instant: Int) -> Int {
  moment = Moment.checked_from_ms(instant * 1000) else return 0
  (locale.utc_offset(moment) else 0s).ms() / 1000
}

// `on.added` gives the number of viewings that were new, which is 0 if only saved ones changed.
pub view PasteForm(on.added: Int) {
  var text = ""
  var order: DateOrder = if locale.is_month_first() { :month_first } else { :day_first }
  var profile: Text? = none
  var is_file_unreadable = false

  live reading = read_history(@text, @order, @profile, offset_at)
  live pasted = Pasted(@text, @reading.viewings, household.aliases)
  live has_lines = not @reading.viewings.is_empty()

  // This is slow, so it waits for a paste, and doesn't follow each edit of the text.
  live known = if @has_lines {
    some(Known(household.history, household.timeline.viewings, offset_at))
  } else {
    none
  }

  live addition = @known.map(it => Addition(@pasted, it, offset_at)) else Addition.nothing()

  fn start_afresh() { (@profile, @is_file_unreadable) = (none, false) }

  action open(files: List<File>) {
    restart if running

    file = files.first() else return
    contents = await Files.read_text(file)
    start_afresh()
    if contents is some(readable) { @text = readable } else { @is_file_unreadable = true }
  }

  fn add() {
    if not @addition.is_news() { return }
    added = household.add_paste(copy @addition)
    @text = ""
    start_afresh()
    on.added(added)
  }

  <form class="stack" on.submit={add()}>
    <uploads.DropZone on.files={open(value)}>
      <label>
        "Paste your viewing history"
        <textarea
          class="history"
          wrap="off"
          spellcheck="false"
          placeholder={example}
          value={edit @text}
          on.input={start_afresh()}
        ></textarea>
      </label>
    </uploads.DropZone>
    if @is_file_unreadable {
      <p class="alert danger" role="alert">"That file isn't UTF-8 text. Try saving it as CSV."</p>
    }
    if not @text.is_blank() {
      <Account reading={@reading} addition={@addition}/>
    }
    if @addition.doubtful > 0 {
      <p class="alert warning twice" role="alert">
        <span>
          <strong>"{viewings_counted(@addition.doubtful)} may be here already."</strong>
          " Those days have saved viewings that this doesn't match. Any that came from another "
          "kind of export would count twice, and only erasing everything takes them out."
        </span>
      </p>
    }
    if @reading.profiles.size > 1 {
      <label>
        "Which profile do you share?"
        <select value={@profile else @reading.profiles[0]} on.change={@profile = value}>
          for name in @reading.profiles { <option value={name}>{name}</option> }
        </select>
      </label>
    }
    if @reading.is_order_unclear {
      <label>
        "What does 3/4 mean in these dates?"
        <select value={edit @order}>
          <option value="month_first">"March 4"</option>
          <option value="day_first">"3 April"</option>
        </select>
      </label>
    }
    <div class="row">
      <button class="primary" disabled={not @addition.is_news()}>
        if not @addition.fresh.is_empty() {
          "Add {viewings_counted(@addition.fresh.size)}"
        } else if @addition.is_news() {
          "Update {viewings_counted(@addition.timed + @addition.longer)}"
        } else {
          "Add viewings"
        }
      </button>
      <uploads.FileButton accept=".csv,.tsv,.txt" multiple={false} on.files={open(value)}>
        <Icon name={icons.file_up}/>"Open a file"
      </uploads.FileButton>
    </div>
  </form>
}

view Account(reading: Reading, addition: Addition) {
  <div class="account" role="status">
    <ul>
      for sentence in remarks(reading, addition) { <li>{sentence}</li> }
    </ul>
    if not reading.bad_lines.is_empty() {
      <div class="alert warning bad-lines">
        <strong>"{counted(reading.bad_lines.size, "line", "lines")} will be left out."</strong>
        for line in reading.bad_lines[..min(reading.bad_lines.size, most_bad_lines_shown)] {
          <p>"Line {line.number} {line.fault.reason}: " <code>{line.text.first_bytes(80)}</code></p>
        }
      </div>
    }
  </div>
}

fn remarks(reading: Reading, addition: Addition) -> List<Text> {
  (fresh, timed, longer) = (addition.fresh, addition.timed, addition.longer)
  var said = List<Text>()
  if fresh.min_by(it => it.start) is some(first) and fresh.max_by(it => it.start) is some(last) {
    screens = counted(Set.of(fresh.map(it => it.screen)).size, "screen", "screens")
    said.push("{viewings_counted(fresh.size)} on {screens}, {date_span(first, last)}.")
  } else if timed == 0 {
    said.push("There's nothing new to add.")
  }

  if timed > 0 { said.push("{viewings_counted(timed)} will gain a time.") }

  skipped = [
    (addition.repeats, "repeated viewing", "repeated viewings"),
    (reading.extras, "trailer", "trailers"),
    (reading.on_other_profiles, "viewing on another profile", "viewings on other profiles"),
  ]
    .filter(it => it.0 > 0)
    .map(((count, one, many)) => counted(count, one, many))
  if not skipped.is_empty() { said.push("Skipping {locale.list(skipped)}.") }
  if longer > 0 {
    said.push("Taking the full length of {counted(longer, "saved viewing", "saved viewings")}.")
  }

  if reading.is_utc {
    said.push("Times are moved from UTC to this device's time zone.")
  }

  if reading.is_colon_after_hours is some(is_hours) {
    units = if is_hours { "hours and minutes" } else { "minutes and seconds" }
    said.push("Lengths with one colon are read as {units}.")
  }

  if fresh.any(it => not it.has_time or it.screen == unknown_screen) {
    said.push("Some have no time or no screen, so guesses about those rely on episode order.")
  }

  said
}
