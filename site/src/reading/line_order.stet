// Puts a paste's viewings in the order of watching. Where they have only days, the order of the
// lines is all there is to go by.
import ../rules/viewing { Instant, Ordinal, Viewing }
import ../titles/corrections { as_meant }
import ../titles/title { first_reading }

// With `newest_day_first`, the days run backward and each day's lines run forward.
type LineOrder = oldest_first | newest_first | newest_day_first

pub fn put_oldest_first(edit viewings: List<Viewing>, is_short_export: Bool) {
  match order_of(viewings, is_short_export) {
    :oldest_first => {}
    :newest_first => viewings.reverse()
    :newest_day_first => viewings.sort_by(viewing => viewing.start)
  }
}

fn order_of(viewings: [Viewing], is_short_export: Bool) -> LineOrder {
  [first, .., last] = viewings else return :oldest_first
  if first.start < last.start { return :oldest_first }

  // Netflix's short export begins with the latest, even if it's all of one day.
  if is_short_export { return :newest_first }
  if first.start == last.start { return :oldest_first }
  if do_days_count_up(viewings) { :newest_day_first } else { :newest_first }
}

// Whether a series' numbers rise within a day more often than they fall, as they do in a list that
// was kept in order and then sorted by date.
fn do_days_count_up(viewings: [Viewing]) -> Bool {
  var reached = Map<(Instant, Text), (Ordinal, Ordinal)>(), rises = 0
  for viewing in viewings {
    if viewing.has_time { continue }
    title = as_meant(first_reading(viewing))
    episode = title.episode else continue
    key = (viewing.start, title.show)
    code = (episode.season, episode.number else continue)
    if reached.get(key) is some(earlier) and earlier != code {
      rises += if earlier < code { 1 } else { -1 }
    }

    reached[key] = code
  }

  rises > 0
}
