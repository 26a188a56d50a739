// What can be told of a title only from the others in the history.
import unicode
import ../grouping/groups { group_positions }
import ../rules/viewing { Episode, Ordinal }
import ./frozen { from_parts, parts_of, with_own_name }
import ./title { Title }

// Two titles that begin alike are more likely a film and its sequel.
const least_episodes = 3

// For each title that gives no season, its reading as an episode, if enough others begin as it
// does. `have_times` says which of them are of viewings with a time of day.
pub fn by_shared_beginnings(titles: [Title], have_times: [Bool]) -> List<Title?> {
  candidates = List.filled_by(titles.size, at => seasonless_title(titles[at], have_times[at]))
  in_series = find_series(Set.of(candidates.filter_map(it => it)).keys())
  candidates.map(it => in_series.get(try it))
}

// Its whole title, if that gives no season and may be an episode's. Netflix's full export numbers
// its episodes, so with a time, a title with no sign of one is a film's.
fn seasonless_title(title: Title, has_time: Bool) -> Text? {
  if title.episode is none and has_time { return none }
  whole = try title.as_kept()
  if with_own_name(whole) is none { whole } else { none }
}

// Reads each title that has a shared beginning. It narrows down those that begin alike a part at a
// time, until too few are left.
fn find_series(titles: [Text]) -> Map<Text, Title> {
  parts = titles.map(title => parts_of(title))
  episodes = episode_ids(parts)
  var shared = List.filled(titles.size, 0)
  var waiting: List<(Size, List<Size>)> = [(0, List.filled_by(titles.size, at => at))]
  while waiting.pop() is some((size, alike)) {
    longer = alike.filter(at => parts[at].size > size + 1)
    for group in group_positions(longer.map(at => unicode.name_key(parts[at][size]))) {
      sharers = group.map(i => longer[i])
      if Set.of(sharers.map(at => episodes[at])).size < least_episodes { continue }
      for at in sharers { shared[at] = size + 1 }
      waiting.push((size + 1, sharers))
    }
  }

  var found = Map<Text, Title>()
  for at, size in shared {
    found[titles[at]] = from_parts(parts[at][..size], 1, parts[at][size..]) else continue
  }

  found
}

// Two titles with the same first part have one id if the rest is the same name and number, however
// it's written, since a recovered title may not be written as it was.
fn episode_ids(parts: [List<Str>]) -> List<Size> {
  var ids = Map<(Ordinal?, Text), Size>()
  parts.map(title => {
    episode = from_parts(title[..1], 1, title[1..])?.episode
    ids.get_or_insert((episode?.number, unicode.name_key(episode?.name else "")), ids.size)
  })
}

// An episode with no number is the numbered one of its season that has its name, if just one has.
pub fn with_numbers(titles: [Title]) -> List<Title> {
  if titles.all(it => it.episode is none or it.episode?.number is not none) { return titles }
  var numbers = Map<(Text, Ordinal, Text), Set<Ordinal>>()
  for title in titles {
    number = title.episode?.number else continue
    _ = numbers.get_or_insert(by_name(title) else continue, Set()).add(number)
  }

  titles.map(title => {
    episode = title.episode else return title
    if episode.number is not none { return title }
    namesakes = numbers.get(by_name(title) else return title) else return title
    [only] = namesakes.keys() else return title
    Title { ..title, episode: Episode { ..episode, number: only } }
  })
}

fn by_name(title: Title) -> (Text, Ordinal, Text)? {
  episode = try title.episode
  if episode.name.is_empty() { return none }
  (unicode.name_key(title.show), episode.season, unicode.name_key(episode.name))
}
