// Takes a second look at the titles that don't call their season "Season 2" or the like. It's
// worked out afresh from the whole history, so it doesn't matter how or when that was pasted.
import unicode
import ../rules/history { History }
import ../rules/viewing { Viewing }
import ./titles { Title, at_each_colon, with_own_name }

// Two titles that begin alike are more likely a film and its sequel.
const least_episodes = 3

pub fn reread(history: History) -> List<Viewing> {
  // Each viewing keeps its id, and so its answer, and all but the name of what was watched.
  claim result.size == history.viewings.size
  claim every at, saved in history.viewings {
    result[at] == Viewing { ..saved, show: result[at].show, episode: result[at].episode }
  }

  series = find_series(history.viewings.filter_map(without_season))
  history.viewings.map(viewing => {
    better = better_title(viewing, series) else return viewing
    Viewing { ..viewing, show: better.show, episode: better.episode }
  })
}

fn better_title(viewing: Viewing, series: Set<Text>) -> Title? {
  title = without_season(viewing) else return with_own_name(try whole_title(viewing))
  at_each_colon(title).last_where(reading => series.has(unicode.name_key(reading.show)))
}

// The keys of the beginnings that enough different titles share.
fn find_series(titles: [Text]) -> Set<Text> {
  var seen = Set<Text>(), sharers = Map<Text, Int>()
  for title in titles {
    if not seen.add(unicode.name_key(title)) { continue }
    for name in Set.of(at_each_colon(title).map(reading => unicode.name_key(reading.show))) {
      sharers.get_or_insert(name, 0) += 1
    }
  }

  Set.of(sharers.filter((_, count) => count >= least_episodes).keys())
}

// Its title, if that gives no season and may be an episode's. Netflix's export with times numbers
// its episodes, so there a title with no sign of one is a film's.
fn without_season(viewing: Viewing) -> Text? {
  if viewing.episode is none and viewing.has_time { return none }
  title = try whole_title(viewing)
  if with_own_name(title) is none { title } else { none }
}

fn whole_title(viewing: Viewing) -> Text? {
  if viewing.episode is none { viewing.show } else { viewing.title }
}
