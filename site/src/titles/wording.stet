// Whether two titles are the same, but for capitals and an episode's number that one lacks.
import unicode
import ../rules/viewing { Episode }
import ./frozen {
  episode_words, find_any, number_in_brackets, read_episode, read_title, read_whole, tidy,
}
import ./title { Title }

// Titles are compared as they're read, since most aren't saved as they were written.
pub type Wording { whole: Title, without_number: List<Title> }

pub fn Wording.new(title: Title) -> Wording {
  // "Harbor Lights: Season 1:" is read as a film, so a dash stands in for its episode's name.
  is_cut_short = title.episode is none and title.whole is none and title.show.ends_with(":")
  full = if is_cut_short { read_title("{title.show} -") } else { read_whole(title) }
  Wording { whole: plain(full), without_number: without_number(full).map(plain) }
}

pub fn Wording.agrees_with(self, other: Wording) -> Bool {
  @whole == other.whole or @without_number.has(other.whole) or other.without_number.has(@whole)
}

// How it might have been read without its episode's number. What's left may have another, as in
// "Harbor Lights: Season 2: Episode 3 (Episode 11)" and "Harbor Lights: 4x4 (Episode 2)".
fn without_number(title: Title) -> List<Title> {
  var found = List<Title>()
  if title.as_kept() is some(text) and cut_out(text, episode_words) is some(rest) {
    found.push(read_title(rest))
  }

  if title.episode is some(episode) and episode.number is not none {
    name = " {episode.name}"
    shorter = cut_out(name, [number_in_brackets])
        .map(rest => Episode { ..episode, name: tidy(rest) })
      else read_episode(episode.season, name)
      else return found
    found.push(Title { show: title.show, episode: shorter })
  }

  found
}

fn cut_out(text: Str, patterns: [Str]) -> Text? {
  found = try find_any(text, patterns)
  before = text[..found.start].trim()
  "{before.strip_suffix(":") else before}{text[found.end..]}"
}

fn plain(title: Title) -> Title {
  Title {
    show: key_of(title.show),
    episode: title.episode.map(it => Episode { ..it, name: key_of(it.name) }),
  }
}

// Each reading drops a mark from the ends of a name, so it's compared with none left there.
fn key_of(name: Str) -> Text {
  var rest = name
  while tidy(rest).size < rest.size { rest = tidy(rest) }
  unicode.name_key(rest)
}
