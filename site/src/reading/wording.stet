// Whether two titles are the same, but for capitals and an episode's number that one lacks.
import unicode
import ../rules/viewing { Episode }
import ./titles { Title, read_title, tidy, without_number }

// Titles are compared as they're read, since most aren't saved as they were written.
pub type Wording { whole: Title, without_number: List<Title> }

pub fn Wording.new(title: Title) -> Wording {
  // "Harbor Lights: Season 1:" is read as a film, so a dash stands in for its episode's name.
  is_cut_short = title.episode is none and title.whole is none and title.show.ends_with(":")
  full = if is_cut_short { read_title("{title.show} -") } else { title.in_full() }
  Wording { whole: plain(full), without_number: without_number(full).map(plain) }
}

pub fn Wording.agrees_with(self, other: Wording) -> Bool {
  @whole == other.whole or @without_number.has(other.whole) or other.without_number.has(@whole)
}

fn plain(title: Title) -> Title {
  Title {
    show: key_of(title.show),
    episode: title.episode.map(it => Episode { ..it, name: key_of(it.name) }),
  }
}

// Each reading drops a mark from the ends of a name, so it's compared with none left there.
fn key_of(name: Str) -> Text {
  var rest = name
  while tidy(rest).size < rest.size { rest = tidy(rest) }
  unicode.name_key(rest)
}
