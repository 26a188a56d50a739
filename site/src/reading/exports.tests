// Draws what a family played, writes it as Netflix's two exports, and pastes them in any order.
import unicode
import ../rules/history { History }
import ../rules/viewing { Viewing }
import ./adding { add_text }
import ./paste { read_history }

// How the short export writes a title, in which # is the episode's number. The full export puts
// "(Episode #)" after all but a film's.
table Shape      | text: Str                       | is_film: Bool {
  season         | "Docks: Season 1: Café #"       | false
  second_season  | "Docks: Season 2: Café #"       | false
  no_name        | "Docks: Season 1: Episode #"    | false
  limited        | "Reef: Limited Series: Tale #"  | false
  no_season      | "Beef: Tale #"                  | false
  only_number    | "Beef: Episode #"               | false
  own_name       | "Docks: Docks 3: Tale #"        | false
  arc            | "Docks: Harbor Arc: Tale #"     | false
  in_a_book      | "Reef: Book 1: Part #: Tale"    | false
  half_a_season  | "Reef: Season 4 Part 2: Tale #" | false
  bracketed_code | "Reef (S02E0#) Tale"            | false
  like_a_code    | "Cars: 4x4 Tale #"              | false
  no_series      | ": Episode #"                   | false
  film           | "Dune: Part #"                  | true
  namesake       | "Docks"                         | true
  episode_s_name | "Docks: Café #"                 | true
}

type Few = Int where 1 <= it <= 3

data Play {
  shape: Shape,
  number: Few,
  day: Few,
  is_on_phone: Bool,
  minutes: Few,
  is_in_capitals: Bool,
}

type Plays = List<Play> where it.size <= 40

fn Play.title(self) -> Text { @shape.text.replace("#", "{@number}") }

fn short_export(plays: [Play]) -> Text {
  rows = plays.map(play => {
    title = if play.is_in_capitals { unicode.upper(play.title()) } else { play.title() }
    "{title},3/{12 + play.day}/25"
  })

  "Title,Date\n{rows.join("\n")}"
}

// Each starts as many minutes after eight as its position.
fn full_export(plays: [Play]) -> Text {
  rows = List.filled_by(plays.size, at => {
    play = plays[at]
    number = if play.shape.is_film { "" } else { " (Episode {play.number})" }
    screen = if play.is_on_phone { "Phone" } else { "TV" }
    "2025-03-{12 + play.day} 20:{at.zero_pad(2)}:00,00:{play.minutes}0:00,{play.title()}{number},,{screen}"
  })

  "Start Time,Duration,Title,Supplemental Video Type,Device Type\n{rows.join("\n")}"
}

fn in_utc(_instant: Int) -> Int { 0 }

// An export may have been made before the last few plays.
data Paste { is_full: Bool, left_out: Few? }
type Pastes = List<Paste> where it.size <= 4

test "the two exports give what the full one gives alone, in any order and however often" (
  plays: Plays,
  earlier: Pastes,
  is_full_last: Bool,
) {
  var alone = History(), history = History()
  _ = add_text(edit alone, full_export(plays), offset: 0)
  both = [
    Paste { is_full: not is_full_last, left_out: none },
    Paste { is_full: is_full_last, left_out: none },
  ]
  for step in earlier + both {
    so_far = plays[..max(0, plays.size - (step.left_out else 0))]
    _ = add_text(
      edit history,
      if step.is_full { full_export(so_far) } else { short_export(so_far) },
      offset: 0,
    )
  }

  expect alone.viewings.size == plays.size
  expect history.viewings.map(it => Viewing { ..it, id: 0 }).sorted_by(it => it.start)
    == alone.viewings.map(it => Viewing { ..it, id: 0 }).sorted_by(it => it.start)
}

// An answer is saved under its viewing's id.
test "a viewing from the short export keeps its id, and becomes the longest play of its title" (
  drawn: Plays,
) {
  plays = drawn.map(play => Play { ..play, is_in_capitals: false })
  var history = History()
  _ = add_text(edit history, short_export(plays), offset: 0)
  by_day = copy history.viewings
  _ = add_text(edit history, full_export(plays), offset: 0)
  for saved in by_day {
    its_plays = List.filled_by(plays.size, at => at).filter(at => {
      read_history(short_export([plays[at]]), :month_first, none, in_utc).viewings
        == [Viewing { ..saved, id: 0 }]
    })

    longest = its_plays.sorted_by(at => -plays[at].minutes)[0]
    expect history.viewings[saved.id].second_of_day() == 20 * 3600 + longest * 60
  }
}
