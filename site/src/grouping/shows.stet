// Sorts the viewings by series or film, and puts each series' episodes in order.
import unicode
import ../rules/viewing { Episode, Ordinal, Viewing, hour, minute }
import ./groups { ascends, group_positions }

pub table DayPart | label: Str   | phrase: Str {
  morning         | "Morning"    | "in the morning"
  afternoon       | "Afternoon"  | "in the afternoon"
  evening         | "Evening"    | "in the evening"
  night           | "Late night" | "late at night"
  unknown         | "Unknown"    | "at an unknown time"
}

table part_at(hour_of_day: Int) -> DayPart {
  5..=11  => :morning
  12..=16 => :afternoon
  17..=21 => :evening
  else    => :night
}

// Where and when something is watched, which says a lot about who's watching.
pub data Habit { screen: Text, part: DayPart }

// A viewing as its show sees it. `at` is its position in the timeline, and `step` is its episode's
// position in the show.
pub data Play { at: Size, step: Size, habit: Habit }

// A film has no episodes. A series has those that someone in the family has played.
pub data Show { name: Text, episodes: List<Episode>, plays: List<Play>, usual_seconds: Int? }

pub fn Show.is_film(self) -> Bool { @episodes.is_empty() }

// Whether this much watching falls short of half an episode.
pub fn Show.is_unfinished(self, seconds: Int) -> Bool {
  @usual_seconds is some(usual) and seconds * 2 < usual
}

// It's none unless all of their lengths are known.
pub fn seconds_played(plays: [Play], viewings: [Viewing]) -> Int? {
  var total = 0
  for play in plays { total += try viewings[play.at].seconds }
  total
}

pub spec fn has_play(plays: [Play], at: Int) -> Bool {
  any play in plays { play.at == at }
}

// They're oldest first, so none is there twice.
pub spec fn are_in_order(plays: [Play]) -> Bool {
  every later in 0..plays.size {
    every earlier in 0..later { plays[earlier].at < plays[later].at }
  }
}

pub fn find_shows(viewings: [Viewing]) -> List<Show> {
  // Every viewing is played once, in one show.
  claim every at in 0..viewings.size {
    any show in result { has_play(show.plays, at) }
  }

  claim every show in result { are_in_order(show.plays) }
  claim every show in result {
    every play in show.plays {
      play.at < viewings.size and play.habit.screen == viewings[play.at].screen
    }
  }

  claim every i in 0..result.size {
    every j in 0..i {
      every play in result[i].plays { not has_play(result[j].plays, play.at) }
    }
  }

  keys = viewings.map(viewing => (unicode.name_key(viewing.show), viewing.episode is none))
  group_positions(keys).map(positions => build_show(positions, viewings))
}

fn build_show(positions: [Size], viewings: [Viewing]) -> Show {
  proved require positions.all(at => at < viewings.size)
  claim result.plays.size == positions.size
  claim every i, play in result.plays {
    play.at == positions[i] and play.habit.screen == viewings[play.at].screen
  }

  episodes = in_order(positions.filter_map(at => viewings[at].episode))
  var steps = Map<Episode, Size>()
  for step, episode in episodes { steps[identity(episode)] = step }

  var plays = List<Play>()
  for at in positions {
    viewing = viewings[at]
    step = steps.get(identity(viewing.episode else Episode { season: 0 })) else 0
    var habit = Habit { screen: viewing.screen, part: day_part(viewing) }

    // A sitting that runs past ten o'clock is still the evening's.
    if plays.last() is some(last)
        and step == last.step + 1
        and plays_on(viewings[last.at], viewing) {
      habit.part = last.habit.part
    }

    plays.push(Play { at, step, habit })
  }

  lengths = positions.filter_map(at => viewings[at].seconds).sorted()
  Show {
    name: viewings[positions[0]].show,
    episodes,
    plays,
    usual_seconds: lengths.get(lengths.size / 2),
  }
}

// An episode is known by its number, or by its name if it has no number.
fn identity(episode: Episode) -> Episode {
  if episode.number is none { episode } else { Episode { ..episode, name: "" } }
}

// An episode that has no number goes after all those of its season that were played before it.
fn in_order(played: [Episode]) -> List<Episode> {
  var furthest = Map<Ordinal, Int>(), placed = List<(Episode, Int)>()
  for group in group_positions(played.map(identity)) {
    episode = played[group[0]]
    reached = max(furthest.get(episode.season) else -1, episode.number else -1)
    furthest[episode.season] = reached
    placed.push((episode, episode.number else reached))
  }

  placed.sorted_by(((episode, place)) => (episode.season, place)).map(it => it.0)
}

fn day_part(viewing: Viewing) -> DayPart {
  if viewing.has_time { part_at(viewing.second_of_day() / hour) } else { :unknown }
}

fn plays_on(earlier: Viewing, later: Viewing) -> Bool {
  earlier.has_time
    and later.has_time
    and earlier.screen == later.screen
    and later.start <= earlier.end() + 20 * minute
}
