// Puts right a first reading that's wrong, going by that one title. These readings are never saved,
// so they can be improved.
import ../reading/pattern { match_at }
import ../rules/viewing { Episode }
import ./frozen {
  find_any, read_title, read_whole, season_words, sure_codes, tidy, with_code, with_own_name,
}
import ./old_saves { misread_title }
import ./title { Title }

pub const plain_seasons: [Str] = ["season #:", "series #:"]
pub const like_a_season: [Str] = ["volume #:", "book #:", "collection #:", "limited series:"]

// The first reading, with the whole title if a correction will need it. That's if it shows the
// reading to be wrong, or to be right though it looks like an old save's wrong one.
pub fn read_pasted(title: Str) -> Title {
  first = read_title(title)
  if first.episode is none or (reworded(title) is none and corrected(first) is none) {
    return first
  }

  Title { ..first, whole: title }
}

// A reading that's made up from a table's cells may look wrong too. Titles are compared by what's
// kept, so that has to be read the same.
pub fn title_to_keep(first: Title) -> Text? {
  if first.whole is not none or corrected(first) is none { return first.whole }
  written = try first.written()
  if read_title(written) == first { written } else { none }
}

pub fn as_meant(first: Title) -> Title { corrected(first) else read_whole(first) }

// For a "Part" that was taken for a season, or a code that was missed since it doesn't follow a
// space. It's none if there's nothing to put right.
pub fn corrected(first: Title) -> Title? {
  better = reworded(first.as_kept() else misread_title(first) else "").map(it => read_title(it))
  if better?.episode is not none { better } else { with_code_in_episode(read_whole(first)) }
}

// For a season that's given by a code before a "Part", or by the series' own name. It's none if
// there's neither.
pub fn with_hidden_season(title: Title) -> Title? {
  with_code_in_name(title) else with_own_name(try title.as_kept())
}

// "Harbor Lights S2E3 Storm Part 1: Rain" is first read as a season of "Harbor Lights S2E3 Storm".
fn with_code_in_name(title: Title) -> Title? {
  episode = try title.episode
  better = try with_code(title.show, sure_codes)
  coded = try better.episode
  name = tidy("{coded.name}: {episode.name}")
  Title { ..better, episode: Episode { ..coded, name } }
}

// The same title, in a form that's read properly.
fn reworded(title: Str) -> Text? {
  better =
    try (with_spaced_code(title) else with_whole_season(title) else with_book_as_season(title))
  if with_own_name(title) is none { better } else { none }
}

// "Docks (S02E03) Rain" becomes "Docks S02E03 Rain".
fn with_spaced_code(title: Str) -> Text? {
  (before, code, after) = try around_code(title)
  if find_any(before, season_words + sure_codes) is none { "{before} {code} {after}" } else { none }
}

// "Docks: Season 4 Part 2: Rain" becomes "Docks: Season 4: Rain".
fn with_whole_season(title: Str) -> Text? {
  (before, after) = try around_part(title)
  beginning = "{tidy(before)}:"
  if find_any(beginning, plain_seasons) is none { none } else { "{beginning}{after}" }
}

// "Docks: Book 1: Part 2: Rain" becomes "Docks: Season 1: Part 2: Rain".
fn with_book_as_season(title: Str) -> Text? {
  (before, _) = try around_part(title)
  word = try find_any(before, like_a_season)
  "{title[..word.start]}Season {word.numbers.first() else 1}:{title[word.end..]}"
}

// What's on each side of the "Part 2:" that the first reading takes for the season.
fn around_part(title: Str) -> (Str, Str)? {
  part = try find_any(title, ["part #:"])
  before = title[..part.start]
  if find_any(before, plain_seasons + sure_codes) is not none { return none }
  (before, title[part.end..])
}

// The first code that's in brackets or after a full stop, and what's on each side of those.
pub fn around_code(title: Str) -> (Str, Str, Text)? {
  lower = title.lower_ascii()
  for at, mark in lower.bytes {
    if mark is not '(' | '[' | '.' { continue }
    code = sure_codes.filter_map(pattern => match_at(lower, at + 1, pattern)).first() else continue
    rest = title[code.end..]
    (inside, outside) = match mark {
      '(' => rest.cut(')')
      '[' => rest.cut(']')
      else => ("", rest.strip_prefix(".") else rest)
    }

    return (title[..at], title[at + 1..code.end], "{inside}{outside else ""}")
  }

  none
}

// A table's Title may be "Rain (S02E03)" beside its Series. That's first read as in season 1, if no
// other column says.
fn with_code_in_episode(title: Title) -> Title? {
  episode = try title.episode
  (before, code, after) = try around_code(episode.name)
  coded = try read_title("{title.show} {code}").episode
  agrees = episode.season == 1 and episode.number == coded.number
  if episode.number is not none and not agrees { return none }
  name = if tidy(before) == title.show { after } else { "{before.trim()} {after.trim()}" }
  Title { show: title.show, episode: Episode { ..coded, name: tidy(name) } }
}
