// The first reading, which finds the series and the episode in one title.
//
// Don't change what anything here returns. This reading is saved, and a repeat is known by it, so a
// change would add a saved history over again. A better reading belongs in corrections.stet.
import unicode
import ../reading/pattern { Found, find_after_space }
import ../rules/viewing { Episode, Ordinal }
import ./title { Title }

pub const sure_codes: [Str] = ["s# e#", "season # episode #", "series # episode #"]

// A series may have "4x4" in its name.
const short_code = "#x#"

pub const season_words: [Str] = [
  "season #:", "series #:", "part #:", "volume #:", "book #:", "collection #:", "limited series:",
]

pub const number_in_brackets = "(episode #)"
pub const episode_words: [Str] = [number_in_brackets, "episode #"]

// A title with no sign of an episode is taken to be a film's.
pub fn read_title(title: Str) -> Title {
  seasoned = with_season(title)
  first = seasoned else with_episode_only(title) else return Title { show: title }
  is_final = seasoned is not none and with_own_name(title) is none
  if is_final { first } else { Title { ..first, whole: title } }
}

// The whole title may say more than the reading that was saved with it, as a table's row does.
pub fn read_whole(first: Title) -> Title { read_title(first.whole else return first) }

pub fn gives_season(title: Str) -> Bool {
  (with_season(title) else with_own_name(title)) is not none
}

// `name` names an episode of the series, and may number it or begin with its code.
pub fn episode_of(series: Str, season: Int, name: Str) -> Title? {
  coded = with_code("{series} {name}", sure_codes)
  if coded?.show == series {
    coded
  } else {
    from_parts([series], try Ordinal.of(season), [" {name}"])
  }
}

fn with_season(title: Str) -> Title? {
  with_season_word(title) else with_code(title, sure_codes + [short_code])
}

// As in "Harbor Lights: Harbor Lights 2: The Storm". The name may have colons of its own.
// `read_title` only keeps such a title whole, and a correction then reads it. But it decides how a
// table's row is first read, so it's frozen too.
pub fn with_own_name(title: Str) -> Title? {
  parts = parts_of(title)
  for size in 1..=(parts.size - 1) / 2 {
    (ending, some(digits)) = parts[2 * size - 1].trim().cut_last(' ') else continue
    season = Ordinal.of(digits.parse_digits(10) else continue) else continue
    if is_same_name(ending, parts[size - 1])
        and is_same_name(parts[size..2 * size - 1].join(":"), parts[..size - 1].join(":")) {
      return from_parts(parts[..size], season, parts[2 * size..])
    }
  }

  none
}

// What's between the colons, up to the last part that says anything. There's always a first.
pub fn parts_of(title: Str) -> List<Str> {
  parts = title.split(':').list()
  last = parts.find_last_where(part => not tidy(part).is_empty()) else 0
  parts[..last + 1]
}

// `rest` names the episode, and may number it.
pub fn from_parts(show: [Str], season: Ordinal, rest: [Str]) -> Title? {
  name = rest.join(":")
  titled(show.join(":"), read_episode(season, name) else Episode { season, name: tidy(name) })
}

fn is_same_name(a: Str, b: Str) -> Bool { unicode.name_key(a) == unicode.name_key(b) }

// As in "Harbor Lights S02E03 The Storm".
pub fn with_code(title: Str, codes: [Str]) -> Title? {
  code = try find_any(title, codes)
  episode = Episode {
    season: try Ordinal.of(code.numbers[0]),
    number: try Ordinal.of(code.numbers[1]),
    name: tidy(title[code.end..]),
  }

  titled(title[..code.start], episode)
}

// As in "Harbor Lights: Season 2: The Storm (Episode 3)", which may lack its name or its number.
fn with_season_word(title: Str) -> Title? {
  word = try find_any(title, season_words)
  season = try Ordinal.of(word.numbers.first() else 1)
  rest = title[word.end..]
  if rest.is_blank() { return none }
  titled(title[..word.start], try read_episode(season, rest))
}

// It's none if the number is too large to be an episode's.
pub fn read_episode(season: Ordinal, rest: Str) -> Episode? {
  found = find_any(rest, episode_words) else return Episode { season, name: tidy(rest) }
  Episode {
    season,
    number: try Ordinal.of(found.numbers[0]),
    name: tidy("{rest[..found.start]}{rest[found.end..]}"),
  }
}

// As in "Harbor Lights: The Storm (Episode 3)".
fn with_episode_only(title: Str) -> Title? {
  found = try find_any(title, episode_words)
  (show, name) = title[..found.start].cut(':')
  episode = Episode {
    season: 1,
    number: try Ordinal.of(found.numbers[0]),
    name: tidy("{name else ""}{title[found.end..]}"),
  }

  titled(show, episode)
}

fn titled(show: Str, episode: Episode) -> Title? {
  name = tidy(show)
  if name.is_empty() { none } else { Title { show: name, episode } }
}

pub fn find_any(text: Str, patterns: [Str]) -> Found? {
  lower = text.lower_ascii()
  for pattern in patterns {
    if find_after_space(lower, pattern) is some(found) { return found }
  }

  none
}

// Drops the punctuation that joined this part of a title to the others.
pub fn tidy(part: Str) -> Str {
  var rest = part.trim()
  for mark in [":", ",", "-", "–", "—", "·"] {
    rest = (rest.strip_prefix(mark) else rest).trim()
    rest = (rest.strip_suffix(mark) else rest).trim()
  }

  rest
}
