// Decides what a paste adds to the history. `History.add` has the proved rule, and this works out
// which lines it's given and what they're compared with.
import ../profiles/download { history_csv, is_download }
import ../rules/family { Family }
import ../rules/history { History, maybe_repeated, new_lines }
import ../rules/screens { Alias }
import ../rules/verdicts { Verdict }
import ../rules/viewing { Episode, Viewing }
import ../titles/corrections { corrected }
import ../titles/old_saves { as_if_no_season_was_given }
import ../titles/title { first_reading }
import ./paste { read_history }

// The viewings that were read from a text, and the family's names that their screens may have.
pub type Pasted { lines: List<Viewing>, aliases: List<Alias> }

// Only a download has the family's names. Any other paste has the history's own, even where one is
// the same as a name of the family's.
pub fn Pasted.new(text: Str, lines: [Viewing], aliases: [Alias]) -> Pasted {
  Pasted { lines, aliases: if not aliases.is_empty() and is_download(text) { aliases } else { [] } }
}

// What a paste is compared with. It takes a while to work out, and serves for any number of tries.
pub type Known { history: History, shown: List<Viewing>, other_readings: List<Viewing> }

// `shown` are the history's viewings once their titles are reread, in any order.
pub fn Known.new(history: History, shown: [Viewing], offset_at: fn(Int) -> Int) -> Known {
  Known { history, shown, other_readings: other_readings(history, shown, offset_at) }
}

// What a paste would do.
pub type Addition {
  lines: List<Viewing> = [],
  other_readings: List<Viewing> = [],
  pub readonly fresh: List<Viewing> = [],
  // How many of the fresh viewings may be saved already, in another form.
  pub readonly doubtful: Size = 0,
  // How many saved viewings gain a time, and how many others gain a longer length.
  pub readonly timed: Size = 0,
  pub readonly longer: Size = 0,
  // How many lines neither add a viewing nor give one its time.
  pub readonly repeats: Int = 0,
}

pub fn Addition.nothing() -> Addition { Addition {} }

// The counts come from trying the paste on a copy, so they can't differ from what's then done.
pub fn Addition.new(pasted: Pasted, known: Known, offset_at: fn(Int) -> Int) -> Addition {
  saved = known.history.viewings
  lines = without_renamed(pasted, known, offset_at)
  var after = copy known.history
  _ = after.add(lines, known.other_readings)
  fresh = after.viewings[saved.size..]
  updated = saved.filter(it => it != after.viewings[it.id])
  timed = updated.count(it => it.has_time != after.viewings[it.id].has_time)
  Addition {
    lines,
    other_readings: known.other_readings,
    fresh,
    doubtful: maybe_repeated(fresh, pasted.lines, saved).size,
    timed,
    longer: updated.size - timed,
    repeats: pasted.lines.size - fresh.size - timed,
  }
}

pub fn Addition.is_news(self) -> Bool { not @fresh.is_empty() or @timed + @longer > 0 }

// Returns how many of the viewings were new.
pub fn Addition.apply_to(self, edit history: History) -> Int {
  history.add(@lines, @other_readings)
}

// Leaves out the lines that are saved viewings under one of the family's names.
fn without_renamed(pasted: Pasted, known: Known, offset_at: fn(Int) -> Int) -> List<Viewing> {
  if pasted.aliases.is_empty() { return pasted.lines }
  renamed = pasted.aliases.flat_map(
    alias => known.shown
      .filter(it => it.screen == alias.screen)
      .map(it => Viewing { ..it, screen: alias.name })
  )
  new_lines(pasted.lines, other_readings(known.history, renamed, offset_at))
}

// What a pasted line may repeat, besides the viewings as they're saved: the same ones as they're
// shown, and as their download would be read. That leaves out the names of numbered episodes, and
// puts a quote mark before a cell that looks like a formula.
fn other_readings(history: History, shown: [Viewing], offset_at: fn(Int) -> Int) -> List<Viewing> {
  ever_shown = shown
    + shown.filter_map(it => before_numbering(it, history.viewings[it.id]))
    + shown.filter_map(it => before_correcting(it, history.viewings[it.id]))
  positions: List<Size> = List.filled_by(ever_shown.size, at => at)
  text = history_csv(positions, ever_shown, List.filled(ever_shown.size, Verdict.open), Family())
  ever_shown.map(it => Viewing { ..it, title: none })
    + read_history(text, :day_first, none, offset_at).viewings
    + as_if_no_season_was_given(history)
}

// A download may be from before a later paste gave an episode its number.
fn before_numbering(shown: Viewing, saved: Viewing) -> Viewing? {
  episode = try shown.episode
  if episode.number is none or saved.episode?.number is not none { return none }
  Viewing { ..shown, episode: Episode { ..episode, number: none } }
}

// Or it may be from a version that showed the first reading, where that was wrong.
fn before_correcting(shown: Viewing, saved: Viewing) -> Viewing? {
  if corrected(first_reading(saved)) is none { return none }
  Viewing { ..shown, show: saved.show, episode: saved.episode }
}
