// A pile's history as a spreadsheet.
import csv
import unicode
import ../reading/paste { read_history }
import ../rules/family { Family }
import ../rules/history { History, new_lines }
import ../rules/screens { Alias }
import ../rules/verdicts { Verdict }
import ../rules/viewing { Episode, Viewing }
import ../titles/corrections { corrected }
import ../titles/old_saves { as_if_no_season_was_given }
import ../titles/title { first_reading }

pub table Status | label: Str {
  answered       | "Answered"
  guessed        | "Guess"
  open           | "In the queue"
}

pub table status_of(verdict: Verdict) -> Status {
  :answered(_) => :answered
  :guessed(_)  => :guessed
  :open        => :open
}

const header: List<Text> = [
  "Date", "Time", "Title", "Season", "Episode", "Screen", "Seconds", "Watched by", "Status",
]

// The page can read this file back, as a history of its own, though not every title exactly.
pub fn history_csv(
  positions: [Size],
  viewings: [Viewing],
  verdicts: [Verdict],
  family: Family,
) -> Text {
  var out = csv.Writer.for_people(',')
  out.write_row(header)
  for at in positions { out.write_row(cells(viewings[at], verdicts[at], family)) }

  // Without this mark, Excel takes the file for something other than UTF-8.
  "\u{feff}{out.take_text()}"
}

// What a pasted line may repeat, besides the viewings as they're saved: the same ones as they're
// shown, and as their download would be read. That leaves out the names of numbered episodes, and
// puts a quote mark before a cell that looks like a formula.
pub fn other_readings(
  history: History,
  shown: [Viewing],
  offset_at: fn(Int) -> Int,
) -> List<Viewing> {
  ever_shown = shown
    + shown.filter_map(it => before_numbering(it, history.viewings[it.id]))
    + shown.filter_map(it => before_correcting(it, history.viewings[it.id]))
  positions: List<Size> = List.filled_by(ever_shown.size, at => at)
  text = history_csv(positions, ever_shown, List.filled(ever_shown.size, Verdict.open), Family())
  ever_shown.map(it => Viewing { ..it, title: none })
    + read_history(text, :day_first, none, offset_at).viewings
    + as_if_no_season_was_given(history)
}

// Leaves out the lines of a download that are saved viewings under one of the family's names. Any
// other paste has the history's own names, even where one is the same as a name of the family's.
pub fn without_renamed(
  text: Str,
  lines: [Viewing],
  history: History,
  shown: [Viewing],
  aliases: [Alias],
  offset_at: fn(Int) -> Int,
) -> List<Viewing> {
  if aliases.is_empty() or not is_download(text) { return lines }
  renamed = aliases.flat_map(
    alias => shown
      .filter(it => it.screen == alias.screen)
      .map(it => Viewing { ..it, screen: alias.name })
  )
  new_lines(lines, other_readings(history, renamed, offset_at))
}

// A spreadsheet may have changed what's between the headings.
fn is_download(text: Str) -> Bool {
  first = unicode.trim(text).cut('\n').0
  header.all(heading => first.contains(heading))
}

// A download may be from before a later paste gave an episode its number.
fn before_numbering(shown: Viewing, saved: Viewing) -> Viewing? {
  episode = try shown.episode
  if episode.number is none or saved.episode?.number is not none { return none }
  Viewing { ..shown, episode: Episode { ..episode, number: none } }
}

// Or it may be from a version that showed the first reading, where that was wrong.
fn before_correcting(shown: Viewing, saved: Viewing) -> Viewing? {
  if corrected(first_reading(saved)) is none { return none }
  Viewing { ..shown, show: saved.show, episode: saved.episode }
}

fn cells(viewing: Viewing, verdict: Verdict, family: Family) -> List<Text> {
  names = verdict.watchers().filter_map(id => family.person(id)?.name)
  [
    "{viewing.date()}",
    if viewing.has_time { "{viewing.time_of_day()}" } else { "" },
    viewing.show,
    or_blank(viewing.episode?.season),
    viewing.episode?.number.map(number => "{number}") else viewing.episode?.name else "",
    family.screen_names.name_of(viewing.screen),
    or_blank(viewing.seconds),
    if verdict == :answered(:guest) { "A guest" } else { names.join(" & ") },
    status_of(verdict).label,
  ]
}

fn or_blank(number: Int?) -> Text { number.map(it => "{it}") else "" }
