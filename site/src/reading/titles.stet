// Works out the series and the episode from a title, in the ways that histories write them.
import ../rules/viewing { Episode, Ordinal }
import ./pattern { Found, find_after_space }

pub data Title { show: Text, episode: Episode? = none }

const full_codes: [Str] = ["s# e#", "season # episode #", "series # episode #", "#x#"]

const season_words: [Str] = [
  "season #:", "series #:", "part #:", "volume #:", "book #:", "collection #:", "limited series:",
]

const episode_words: [Str] = ["(episode #)", "episode #"]

// A title with no sign of an episode is taken to be a film's.
pub fn read_title(title: Str) -> Title {
  with_season_word(title)
    else with_code(title)
    else with_episode_only(title)
    else Title { show: title }
}

// As in "Harbor Lights S02E03 The Storm".
fn with_code(title: Str) -> Title? {
  code = try find_any(title, full_codes)
  episode = Episode {
    season: try Ordinal.of(code.numbers[0]),
    number: try Ordinal.of(code.numbers[1]),
    name: tidy(title[code.end..]),
  }

  titled(title[..code.start], episode)
}

// As in "Harbor Lights: Season 2: The Storm (Episode 3)", which may lack its name or its number.
fn with_season_word(title: Str) -> Title? {
  word = try find_any(title, season_words)
  season = try Ordinal.of(word.numbers.first() else 1)
  rest = title[word.end..]
  if rest.is_blank() { return none }
  episode = match find_any(rest, episode_words) {
    some(found) => Episode {
      season,
      number: try Ordinal.of(found.numbers[0]),
      name: tidy("{rest[..found.start]}{rest[found.end..]}"),
    }
    none => Episode { season, name: tidy(rest) }
  }

  titled(title[..word.start], episode)
}

// As in "Harbor Lights: The Storm (Episode 3)".
fn with_episode_only(title: Str) -> Title? {
  found = try find_any(title, episode_words)
  (show, name) = title[..found.start].cut(':')
  episode = Episode {
    season: 1,
    number: try Ordinal.of(found.numbers[0]),
    name: tidy("{name else ""}{title[found.end..]}"),
  }

  titled(show, episode)
}

fn titled(show: Str, episode: Episode) -> Title? {
  name = tidy(show)
  if name.is_empty() { none } else { Title { show: name, episode } }
}

fn find_any(text: Str, patterns: [Str]) -> Found? {
  lower = text.lower_ascii()
  for pattern in patterns {
    if find_after_space(lower, pattern) is some(found) { return found }
  }

  none
}

// Drops the punctuation that joined this part of a title to the others.
fn tidy(part: Str) -> Text {
  var rest: Text = part.trim()
  for mark in [":", ",", "-", "–", "—", "·"] {
    rest = (rest.strip_prefix(mark) else rest).trim()
    rest = (rest.strip_suffix(mark) else rest).trim()
  }

  rest
}
