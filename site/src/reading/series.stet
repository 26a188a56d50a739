// Takes a second look at the titles that don't call their season "Season 2" or the like, or don't
// number their episode. It's worked out afresh from the whole history, so it doesn't matter how or
// when that was pasted.
import unicode
import ../grouping/groups { group_positions }
import ../rules/history { History }
import ../rules/viewing { Episode, Ordinal, Viewing }
import ./corrections { as_meant, corrected }
import ./lost_titles { recover_titles }
import ./titles { Title, first_reading, from_parts, parts_of, with_code_in_name, with_own_name }

// Two titles that begin alike are more likely a film and its sequel.
const least_episodes = 3

pub fn reread(history: History) -> List<Viewing> {
  // Each viewing keeps its id, and so its answer, and all but the name of what was watched.
  claim result.size == history.viewings.size
  claim every at, saved in history.viewings {
    result[at] == Viewing { ..saved, show: result[at].show, episode: result[at].episode }
  }

  lost = recover_titles(history.untitled().filter(it => corrected(first_reading(it)) is none))
  viewings = history.viewings.map(in_full)
  titles = Set.of(viewings.filter_map(viewing => without_season(viewing, lost)))
  in_series = find_series(titles.keys())
  better =
    with_numbers(viewings.map(it => better_title(it, lost, in_series) else first_reading(it)))
  history.viewings.map(saved => Viewing {
    ..saved,
    show: better[saved.id].show,
    episode: better[saved.id].episode,
  })
}

fn in_full(viewing: Viewing) -> Viewing {
  full = as_meant(first_reading(viewing))
  Viewing { ..viewing, show: full.show, episode: full.episode, title: full.whole }
}

// An episode with no number is the numbered one of its season that has its name, if just one has.
fn with_numbers(titles: [Title]) -> List<Title> {
  if titles.all(it => it.episode is none or it.episode?.number is not none) { return titles }
  var numbers = Map<(Text, Ordinal, Text), Set<Ordinal>>()
  for title in titles {
    number = title.episode?.number else continue
    _ = numbers.get_or_insert(by_name(title) else continue, Set()).add(number)
  }

  titles.map(title => {
    episode = title.episode else return title
    if episode.number is not none { return title }
    namesakes = numbers.get(by_name(title) else return title) else return title
    [only] = namesakes.keys() else return title
    Title { ..title, episode: Episode { ..episode, number: only } }
  })
}

fn by_name(title: Title) -> (Text, Ordinal, Text)? {
  episode = try title.episode
  if episode.name.is_empty() { return none }
  (unicode.name_key(title.show), episode.season, unicode.name_key(episode.name))
}

fn better_title(viewing: Viewing, lost: Map<Int, Text>, in_series: Map<Text, Title>) -> Title? {
  if viewing.episode is some(episode) and with_code_in_name(viewing.show, episode) is some(coded) {
    return coded
  }

  title = without_season(viewing, lost) else return with_own_name(try whole_title(viewing, lost))
  in_series.get(title)
}

// Reads each title that has a shared beginning. It narrows down those that begin alike a part at a
// time, until too few are left.
fn find_series(titles: [Text]) -> Map<Text, Title> {
  parts = titles.map(title => parts_of(title))
  episodes = episode_ids(parts)
  var shared = List.filled(titles.size, 0)
  var waiting: List<(Size, List<Size>)> = [(0, List.filled_by(titles.size, at => at))]
  while waiting.pop() is some((size, alike)) {
    longer = alike.filter(at => parts[at].size > size + 1)
    for group in group_positions(longer.map(at => unicode.name_key(parts[at][size]))) {
      sharers = group.map(i => longer[i])
      if Set.of(sharers.map(at => episodes[at])).size < least_episodes { continue }
      for at in sharers { shared[at] = size + 1 }
      waiting.push((size + 1, sharers))
    }
  }

  var found = Map<Text, Title>()
  for at, size in shared {
    found[titles[at]] = from_parts(parts[at][..size], 1, parts[at][size..]) else continue
  }

  found
}

// Two titles with the same first part have one id if the rest is the same name and number, however
// it's written, since a recovered title may not be written as it was.
fn episode_ids(parts: [List<Str>]) -> List<Size> {
  var ids = Map<(Ordinal?, Text), Size>()
  parts.map(title => {
    episode = from_parts(title[..1], 1, title[1..])?.episode
    ids.get_or_insert((episode?.number, unicode.name_key(episode?.name else "")), ids.size)
  })
}

// Its title, if that gives no season and may be an episode's. Netflix's export with times numbers
// its episodes, so there a title with no sign of one is a film's.
fn without_season(viewing: Viewing, lost: Map<Int, Text>) -> Text? {
  if viewing.episode is none and viewing.has_time { return none }
  title = try whole_title(viewing, lost)
  if with_own_name(title) is none { title } else { none }
}

fn whole_title(viewing: Viewing, lost: Map<Int, Text>) -> Text? {
  if viewing.episode is none { viewing.show } else { viewing.title else lost.get(viewing.id) }
}
