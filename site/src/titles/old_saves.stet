// Works out the titles that earlier versions didn't save, from their first readings. All of this is
// here only for the sake of old saves.
import ../rules/history { History }
import ../rules/viewing { Episode, Viewing }
import ./corrections { around_code, corrected, like_a_season, plain_seasons }
import ./frozen { find_any, parts_of, read_title, season_words, with_own_name }
import ./title { Title, first_reading }

// The title behind an episode's reading, if that looks misread. The word that gave the season is
// taken to be "Part".
pub fn misread_title(first: Title) -> Text? {
  (show, episode) = (first.show, try first.episode)

  // A wrong reading leaves the real season, or the code, in the series' name.
  if find_any("{show}:", season_words) is none and around_code(show) is none { return none }

  // But "Power Book 2: Ghost", with no colon before its word, is more likely a series' name.
  if find_any("{show.cut(':').0}:", like_a_season) is not none { return none }
  as_a_part(if find_any("{show}:", plain_seasons) is none { "{show}:" } else { show }, episode)
}

// As in "Docks: Part 2: Rain (Episode 3)".
fn as_a_part(beginning: Str, episode: Episode) -> Text {
  number = episode.number.map(it => " (Episode {it})") else ""
  "{beginning} Part {episode.season}: {episode.name}{number}"
}

// By id, what the other viewings without titles would have as their `title` if they were pasted
// now, as nearly as can be told. One reading may have come from several titles, with or without
// "Season 1".
pub fn lost_titles(history: History) -> Map<Int, Text> {
  untitled = history.untitled().filter(it => corrected(first_reading(it)) is none)
  var shows = Map<Text, Set<Episode>>()
  for viewing in untitled {
    _ = shows.get_or_insert(viewing.show, Set()).add(viewing.episode else continue)
  }

  var by_episode = Map<(Text, Episode), Text>()
  for show, episodes in shows {
    for (episode, title) in titles_in(show, episodes) { by_episode[(show, episode)] = title }
  }

  var by_id = Map<Int, Text>()
  for viewing in untitled {
    by_id[viewing.id] = by_episode.get((viewing.show, viewing.episode else continue)) else continue
  }

  by_id
}

fn titles_in(show: Str, episodes: Set<Episode>) -> List<(Episode, Text)> {
  var uses = Map<Text, Int>()
  for episode in episodes {
    if episode.season == 1 and episode.number is not none {
      uses.get_or_insert(episode.name, 0) += 1
    }
  }

  var own_name = List<(Episode, Text)>(), first_season = List<(Episode, Text)>()
  for episode in episodes {
    title = lost_title(show, episode, uses.get(episode.name) != 1) else continue
    edit found = if with_own_name(title) is none { first_season } else { own_name }
    found.push((episode, title))
  }

  // Arcs each count from 1, and leave no plain titles. Anything else was more likely a "Season 1",
  // which mustn't be split because it has a story in three parts.
  plain = first_season.filter(((_, title)) => parts_of(title).size == 2)
  has_repeats = Set.of(first_season.map(it => it.0.number)).size < first_season.size
  own_name + (if plain.is_empty() or has_repeats { first_season } else { plain })
}

// It's none if no title that's worth a second look is read as this episode.
fn lost_title(show: Str, episode: Episode, is_name_shared: Bool) -> Text? {
  title = if show.has(':') {
    // It took a word such as "Part" to leave a colon in the series' name.
    as_a_part("{show}:", episode)
  } else if episode.season != 1 {
    return none
  } else if episode.name.is_empty() {
    "{show}: Episode {try episode.number}"
  } else if is_name_shared or (episode.number == 1 and names_season(show, episode.name)) {
    // Then the name is an arc's or a season's, and not the episode's.
    "{show}: {episode.name}: Episode {try episode.number}"
  } else {
    "{show}: {episode.name} (Episode {try episode.number})"
  }

  first = read_title(title)
  if first.show == show and first.episode == episode { first.whole } else { none }
}

fn names_season(show: Str, name: Str) -> Bool {
  with_own_name("{show}: {name}: Episode 1") is not none
}

// What was saved without its title doesn't show whether that said "Season 1". These are such
// viewings as they'd be if it didn't, so that a pasted line can match them either way.
pub fn as_if_no_season_was_given(history: History) -> List<Viewing> {
  history.untitled().filter_map(saved => {
    episode = try saved.episode
    if episode.season != 1 { return none }
    Viewing { ..saved, title: "{saved.show}: {episode.name} (Episode {try episode.number})" }
  })
}
