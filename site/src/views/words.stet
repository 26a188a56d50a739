// Phrases that several screens share.
import locale
import ../rules/viewing { Viewing }

pub fn counted(count: Int, one: Str, many: Str) -> Text {
  "{count.with_commas()} {if count == 1 { one } else { many }}"
}

pub fn viewings_counted(count: Int) -> Text { counted(count, "viewing", "viewings") }

pub fn date_span(first: Viewing, last: Viewing) -> Text {
  if first.date() == last.date() { return locale.date(first.date()) }
  "{locale.date(first.date())} to {locale.date(last.date())}"
}
