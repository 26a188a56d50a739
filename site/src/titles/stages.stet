// A title is read in these stages, in this order.
//
// 1. frozen.stet makes the first reading, when a line is pasted, and cells.stet does for a table's
//    row. That's saved, with the whole title if a later stage may need it, and must never change.
// 2. old_saves.stet works out the whole titles that earlier versions didn't save.
// 3. corrections.stet puts right what one title shows to be wrong.
// 4. whole_history.stet finds the series and the numbers that only other titles show.
//
// All but the first are worked out afresh from what's saved, so it doesn't matter how or when that
// was pasted. wording.stet is no stage, and only compares two first readings.
import ../rules/history { History }
import ../rules/viewing { Viewing }
import ./corrections { as_meant, with_hidden_season }
import ./old_saves { lost_titles }
import ./title { Title, first_reading }
import ./whole_history { by_shared_beginnings, with_numbers }

// The viewings as the page shows them.
pub fn reread(history: History) -> List<Viewing> {
  // Each viewing keeps its id, and so its answer, and all but the name of what was watched.
  claim result.size == history.viewings.size
  claim every at, saved in history.viewings {
    result[at] == Viewing { ..saved, show: result[at].show, episode: result[at].episode }
  }

  better = best_titles(history)
  history.viewings.map(saved => Viewing {
    ..saved,
    show: better[saved.id].show,
    episode: better[saved.id].episode,
  })
}

fn best_titles(history: History) -> List<Title> {
  lost = lost_titles(history)
  titles = history.viewings.map(saved => {
    first = first_reading(saved)
    if lost.get(saved.id) is some(whole) { Title { ..first, whole } } else { as_meant(first) }
  })

  in_series = by_shared_beginnings(titles, history.viewings.map(it => it.has_time))
  with_numbers(
    List.filled_by(
      titles.size,
      at => with_hidden_season(titles[at]) else in_series[at] else titles[at],
    )
  )
}
