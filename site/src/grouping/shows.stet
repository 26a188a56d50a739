// Sorts the viewings by series or film, and puts each series' episodes in order.
import unicode
import ../rules/screens { ScreenNames }
import ../rules/viewing { Episode, Ordinal, Viewing, hour, minute }
import ./groups { ascends, group_positions }

pub table DayPart | label: Str   | phrase: Str {
  morning         | "Morning"    | "in the morning"
  afternoon       | "Afternoon"  | "in the afternoon"
  evening         | "Evening"    | "in the evening"
  night           | "Late night" | "late at night"
  unknown         | "Unknown"    | "at an unknown time"
}

table part_at(hour_of_day: Int) -> DayPart {
  5..=11  => :morning
  12..=16 => :afternoon
  17..=21 => :evening
  else    => :night
}

// Where and when something is watched, which says a lot about who's watching. `screen` is the name
// that it goes by, which several may share.
pub data Habit { screen: Text, part: DayPart }

// A viewing as its show sees it. `at` is its position in the timeline, and `step` is its episode's
// position in the show.
pub data Play { at: Size, step: Size, habit: Habit }

// A film has no episodes. A series has those that someone in the family has played.
pub type Show {
  pub readonly name: Text,
  pub readonly episodes: List<Episode>,
  pub readonly plays: List<Play>,
  pub readonly usual_seconds: Int?,
}
  claim is_running_order(@episodes)

// An episode is known by its number, or by its name if it has no number.
pub spec fn is_same_episode(a: Episode, b: Episode) -> Bool {
  a.season == b.season and a.number == b.number and (a.number is not none or a.name == b.name)
}

// No episode comes twice, and neither the seasons nor the numbers within one ever go back.
pub spec fn is_running_order(episodes: [Episode]) -> Bool {
  every later in 0..episodes.size {
    every earlier in 0..later { may_precede(episodes[earlier], episodes[later]) }
  }
}

spec fn may_precede(a: Episode, b: Episode) -> Bool {
  not is_same_episode(a, b)
    and a.season <= b.season
    and if a.season == b.season and a.number is some(first) and b.number is some(second) {
      first < second
    }
}

// Whether the play's step is the episode that its viewing names.
pub spec fn Show.has_placed(self, play: Play, viewing: Viewing) -> Bool {
  if viewing.episode is some(named) {
    @episodes.get(play.step) is some(placed) and is_same_episode(placed, named)
  } else {
    @episodes.is_empty()
  }
}

pub fn Show.is_film(self) -> Bool { @episodes.is_empty() }

// Whether this much watching falls short of half an episode.
pub fn Show.is_unfinished(self, seconds: Int) -> Bool {
  @usual_seconds is some(usual) and seconds * 2 < usual
}

pub spec fn length_of(play: Play, viewings: [Viewing]) -> Int {
  viewings.get(play.at)?.seconds else 0
}

// It's none unless all of their lengths are known.
pub fn seconds_played(plays: [Play], viewings: [Viewing]) -> Int? {
  claim (result is not none) == plays.all(play => viewings.get(play.at)?.seconds is not none)
  claim if result is some(seconds) { seconds == plays.sum(play => length_of(play, viewings)) }

  var total = 0
  for play in plays { total += try viewings[play.at].seconds }
  total
}

pub spec fn has_play(plays: [Play], at: Int) -> Bool {
  any play in plays { play.at == at }
}

// They're oldest first, so none is there twice.
pub spec fn are_in_order(plays: [Play]) -> Bool {
  every later in 0..plays.size {
    every earlier in 0..later { plays[earlier].at < plays[later].at }
  }
}

pub fn find_shows(viewings: [Viewing], names: ScreenNames = ScreenNames()) -> List<Show> {
  // Every viewing is played once, in one show.
  claim every at in 0..viewings.size {
    any show in result { has_play(show.plays, at) }
  }

  claim every show in result { are_in_order(show.plays) }
  claim every show in result {
    every play in show.plays {
      play.at < viewings.size and play.habit.screen == names.name_of(viewings[play.at].screen)
    }
  }

  claim every i in 0..result.size {
    every j in 0..i {
      every play in result[i].plays { not has_play(result[j].plays, play.at) }
    }
  }

  claim every show in result {
    every play in show.plays { show.has_placed(play, viewings[play.at]) }
  }

  keys = viewings.map(viewing => (unicode.name_key(viewing.show), viewing.episode is none))
  group_positions(keys).map(positions => build_show(positions, viewings, names))
}

fn build_show(positions: [Size], viewings: [Viewing], names: ScreenNames) -> Show {
  proved require positions.all(at => at < viewings.size)
  proved require every at in positions {
    (viewings[at].episode is none) == (viewings[positions[0]].episode is none)
  }

  claim every play in result.plays {
    play.at < viewings.size and result.has_placed(play, viewings[play.at])
  }

  claim result.plays.size == positions.size
  claim every i, play in result.plays {
    play.at == positions[i] and play.habit.screen == names.name_of(viewings[play.at].screen)
  }

  episodes = in_order(positions.filter_map(at => viewings[at].episode))
  var steps = Map<Episode, Size>()
  for step, episode in episodes {
    invariant every done in 0..step { steps.has(identity(episodes[done])) }
    invariant every key, found in steps { found < step and identity(episodes[found]) == key }

    steps[identity(episode)] = step
  }

  prove every at in positions {
    if viewings[at].episode is some(named) { steps.has(identity(named)) }
  }

  var plays = List<Play>()
  for index, at in positions {
    invariant plays.size == index
    invariant every play in plays {
      play.at < viewings.size
        and if viewings[play.at].episode is some(named) { steps.get(identity(named)) == play.step }
    }

    viewing = viewings[at]
    step = steps.get(identity(viewing.episode else Episode { season: 0 })) else 0
    var habit = Habit { screen: names.name_of(viewing.screen), part: day_part(viewing) }

    // A sitting that runs past ten o'clock is still the evening's.
    if plays.last() is some(last)
        and step == last.step + 1
        and habit.screen == last.habit.screen
        and plays_on(viewings[last.at], viewing) {
      habit.part = last.habit.part
    }

    plays.push(Play { at, step, habit })
  }

  lengths = positions.filter_map(at => viewings[at].seconds).sorted()
  Show {
    name: viewings[positions[0]].show,
    episodes,
    plays,
    usual_seconds: lengths.get(lengths.size / 2),
  }
}

fn identity(episode: Episode) -> Episode {
  if episode.number is none { episode } else { Episode { ..episode, name: "" } }
}

// An episode that has no number goes after all those of its season that were played before it.
fn in_order(played: [Episode]) -> List<Episode> {
  claim is_running_order(result)
  claim every episode in played {
    any placed in result { is_same_episode(placed, episode) }
  }

  claim every placed in result { played.has(placed) }

  var furthest = Map<Ordinal, Int>(), placed = List<(Episode, Int)>()
  groups = group_positions(played.map(identity))
  for index, group in groups {
    invariant placed.size == index
    invariant every done, (episode, place) in placed {
      episode == played[groups[done][0]] and if episode.number is some(number) { place == number }
    }

    episode = played[group[0]]
    reached = max(furthest.get(episode.season) else -1, episode.number else -1)
    furthest[episode.season] = reached
    placed.push((episode, episode.number else reached))
  }

  prove placed.all_distinct(it => identity(it.0))
  placed.sorted_by(((episode, place)) => (episode.season, place)).map(it => it.0)
}

fn day_part(viewing: Viewing) -> DayPart {
  if viewing.has_time { part_at(viewing.second_of_day() / hour) } else { :unknown }
}

fn plays_on(earlier: Viewing, later: Viewing) -> Bool {
  earlier.has_time and later.has_time and later.start <= earlier.end() + 20 * minute
}
