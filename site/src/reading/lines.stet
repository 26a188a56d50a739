// Splits pasted text into lines, and each line into cells.
import csv
import ./columns { find_columns }

// `cells` is none if it has a quote that isn't closed.
pub data Line { number: Int, text: Text, cells: List<Text>? }

// Each line is split by itself, so that a stray quote spoils only its own.
pub fn split_lines(text: Str) -> List<Line> {
  plain = (text.strip_prefix("\u{feff}") else text).replace("\r\n", "\n").replace("\r", "\n")
  separator = separator_of(plain)
  var lines = List<Line>()
  for index, line in plain.lines() {
    if line.is_blank() { continue }
    lines.push(Line { number: index + 1, text: line, cells: split_cells(line, separator) })
  }

  lines
}

// A header that's recognized settles it, whatever punctuation the titles have.
fn separator_of(text: Str) -> csv.Separator {
  first = text.trim().cut('\n').0.trim()
  separators: [csv.Separator] = [',', '\t', ';', '|']
  by_header =
    separators.first_where(it => find_columns(split_cells(first, it) else []).has_header())
  by_header else csv.guess_separator(text)
}

fn split_cells(line: Str, separator: csv.Separator) -> List<Text>? {
  leniency = csv.Leniency { quotes: :allow_stray, trim_around_quotes: true }
  rows = csv.rows(csv.repair(line, separator, leniency), separator) catch _ { return none }
  rows.first()
}
