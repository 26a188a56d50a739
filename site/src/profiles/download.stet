// A pile's history as a spreadsheet. That's a "download", and an "export" is a file of Netflix's.
import csv
import unicode
import ../rules/family { Family }
import ../rules/verdicts { Verdict }
import ../rules/viewing { Viewing }

pub table Status | label: Str {
  answered       | "Answered"
  guessed        | "Guess"
  open           | "In the queue"
}

pub table status_of(verdict: Verdict) -> Status {
  :answered(_) => :answered
  :guessed(_)  => :guessed
  :open        => :open
}

const header: List<Text> = [
  "Date", "Time", "Title", "Season", "Episode", "Screen", "Seconds", "Watched by", "Status",
]

// The page can read this file back, as a history of its own, though not every title exactly.
pub fn history_csv(
  positions: [Size],
  viewings: [Viewing],
  verdicts: [Verdict],
  family: Family,
) -> Text {
  var out = csv.Writer.for_people(',')
  out.write_row(header)
  for at in positions { out.write_row(cells(viewings[at], verdicts[at], family)) }

  // Without this mark, Excel takes the file for something other than UTF-8.
  "\u{feff}{out.take_text()}"
}

// It's known by its headings, though a spreadsheet may have changed what's between them.
pub fn is_download(text: Str) -> Bool {
  first = unicode.trim(text).cut('\n').0
  header.all(heading => first.contains(heading))
}

fn cells(viewing: Viewing, verdict: Verdict, family: Family) -> List<Text> {
  names = verdict.watchers().filter_map(id => family.person(id)?.name)
  [
    "{viewing.date()}",
    if viewing.has_time { "{viewing.time_of_day()}" } else { "" },
    viewing.show,
    or_blank(viewing.episode?.season),
    viewing.episode?.number.map(number => "{number}") else viewing.episode?.name else "",
    family.screen_names.name_of(viewing.screen),
    or_blank(viewing.seconds),
    if verdict == :answered(:guest) { "A guest" } else { names.join(" & ") },
    status_of(verdict).label,
  ]
}

fn or_blank(number: Int?) -> Text { number.map(it => "{it}") else "" }
