// Follows each viewer's way through a series. A chain is one viewer's plays in episode order, on
// any screens, so two people who are at different points make two chains.
import ../rules/viewing { Episode, Viewing, clash, day }
import ./groups { group_positions }
import ./shows { Habit, Play, Show, is_running_order, seconds_played }

pub data Chain { plays: List<Play>, habits: Set<Habit> }

// This many people may share a screen, each at a point of their own in a series.
const most_viewers = 4

const most_skipped = 2

// A play continues the chain for which it would be least odd. That's the sum of three costs: for
// its order, for its screen and time of day, and for any long pause before it.
table Order | cost: Int {
  very_next | 0
  resumed   | 1
  skipping  | 3
}

table Seat        | cost: Int {
  usual           | 0
  new_time_of_day | 2
  new_screen      | 4
}

const long_pause = 30 * day

// A viewer's own screen outlasts any pause: the longest costs just what a new screen does, and
// `best_of` gives the tie to the chain that expects the play.
const long_pause_cost = Seat.new_screen.cost

// Within this long, playing an episode again in the same seat is the same viewer's doing.
const soon = 2 * day

// As far as the numbers show, nobody gets from one to the other by going back or by skipping three.
spec fn is_near(before: Play, after: Play, episodes: [Episode]) -> Bool {
  (some(from), some(to)) = (episodes.get(before.step), episodes.get(after.step)) else return false
  if to.season == from.season {
    if from.number is some(first) and to.number is some(second) { first <= second <= first + 3 }
  } else {
    to.season == from.season + 1 and (to.number else 1) <= 3
  }
}

spec fn Chain.is_steady(self, episodes: [Episode]) -> Bool {
  every i in 1..@plays.size { is_near(@plays[i - 1], @plays[i], episodes) }
}

// A film has no chains, and nor do the plays on a screen, or at a time of day on one, where
// episodes are picked at random.
pub fn find_chains(show: Show, viewings: [Viewing]) -> List<Chain> {
  claim every chain in result { chain.is_steady(show.episodes) }

  if show.is_film() { return [] }
  chains = follow(show.plays, show, viewings)
  midway =
    Set.of(chains.map(chain => chain.plays[0]).filter(play => play.step > 0).map(it => it.at))
  by_screen = group_positions(show.plays.map(play => play.habit.screen))
  var random = Set<Size>()
  for group in by_screen + group_positions(show.plays.map(play => play.habit)) {
    plays = group.map(i => show.plays[i])
    if not are_random(plays.map(play => play.step), plays.count(play => midway.has(play.at))) {
      continue
    }

    for play in plays { _ = random.add(play.at) }
  }

  if random.is_empty() { return chains }
  follow(show.plays.filter(play => not random.has(play.at)), show, viewings)
}

// Small children pick episodes at random, which begins many chains midway through the series. So do
// stray replays, but then most of the plays still follow on from one of the last few.
fn are_random(steps: [Size], midway_starts: Size) -> Bool {
  if midway_starts <= most_viewers { return false }
  played = Set.of(steps).keys().sorted()

  // Among a handful of episodes, most picks follow on by chance.
  if midway_starts > played.size { return true }
  var ranks = List<Int>(), in_order = 0
  for step in steps {
    rank = played.partition_point(it => it < step)
    if ranks.last() == rank { continue }
    if ranks[max(0, ranks.size - most_viewers)..].has(rank - 1) { in_order += 1 }
    ranks.push(rank)
  }

  in_order * 2 < ranks.size
}

fn follow(plays: [Play], show: Show, viewings: [Viewing]) -> List<Chain> {
  claim every chain in result { chain.is_steady(show.episodes) }

  places = places_of(show.episodes)
  var chains = List<Chain>()
  for play in plays {
    var fits = List<Fit>()
    for index, chain in chains {
      invariant every fit in fits {
        fit.chain < chains.size and is_near(chains[fit.chain].last(), play, show.episodes)
      }

      if not is_within_reach(chain.last().step, play.step, show.episodes, places) { continue }
      cost = cost_of(chain, play, show, viewings) else continue
      fits.push(Fit {
        chain: index,
        cost,
        is_expected: chain.expects(play),
        is_under_way: chain.is_under_way(),
        last_at: chain.last().at,
      })
    }

    if best_of(fits) is some(best) {
      chains[best.chain].plays.push(play)
      _ = chains[best.chain].habits.add(play.habit)
    } else {
      chains.push(Chain { plays: [play], habits: Set.of([play.habit]) })
    }
  }

  chains
}

// A chain that a play could continue. `last_at` is its latest play's position in the timeline.
data Fit { chain: Size, cost: Int, is_expected: Bool, is_under_way: Bool, last_at: Size }

fn best_of(fits: [Fit]) -> Fit? {
  // A lone episode is more likely a look back, and mustn't take over from someone who's under way
  // and expects the play.
  is_awaited = fits.any(it => it.is_under_way and it.is_expected)
  fits.min_by(it => {
    gives_way = is_awaited and not it.is_under_way

    // Of two that cost the same, one that expects the play goes on, and failing that the one that
    // was watched last.
    (gives_way, it.cost, not it.is_expected, -it.last_at)
  })
}

// What's out of a chain's reach is followed only by more that is. So a viewer who jumps can't be
// put back on their old chain, and made a rival of their new one.
fn is_within_reach(from: Size, to: Size, episodes: [Episode], places: [Int]) -> Bool {
  0 <= places[to] - places[from] <= most_skipped + 1
    and episodes[to].season <= episodes[from].season + 1
}

// How far along the series each episode is. This leaves room for those that nobody played, where
// the numbers show them, and an episode with no number may be one of those.
fn places_of(episodes: [Episode]) -> List<Int> {
  proved require is_running_order(episodes)
  claim result.size == episodes.size and leaves_room(result, episodes)

  var places = List<Int>(), place = 0, reached: Int? = none
  for step, episode in episodes {
    // There's room after each earlier episode for the numbers up to the one that's been reached.
    invariant every done in 0..step {
      place >= places[done]
        and if episodes[done].season + 1 == episodes[step - 1].season {
          reached is some(last) and place - places[done] >= last
        }
        and if episodes[done].season == episodes[step - 1].season
            and episodes[done].number is some(first) {
              reached is some(last) and place - places[done] >= last - first
            }
    }

    if step > 0 and episodes[step - 1].season != episode.season {
      reached = if episodes[step - 1].season + 1 == episode.season { 0 } else { none }
    }

    if episode.number is some(number) {
      place += if reached is some(last) { max(1, number - last) } else { 1 }
      reached = number
    } else {
      place += 1
      reached = reached.map(last => last + 1)
    }

    places.push(place)
  }

  places
}

spec fn leaves_room(places: [Int], episodes: [Episode]) -> Bool {
  places.size <= episodes.size and every later in 0..places.size {
    every earlier in 0..later {
      places[later] - places[earlier] >= max(1, numbers_apart(episodes[earlier], episodes[later]))
    }
  }
}

spec fn numbers_apart(from: Episode, to: Episode) -> Int {
  number = to.number else return 0
  if to.season == from.season { return number - (from.number else number) }
  if to.season == from.season + 1 { number } else { 0 }
}

// How odd it would be for this play to continue the chain. It's none if it can't.
fn cost_of(chain: Chain, play: Play, show: Show, viewings: [Viewing]) -> Int? {
  (before, now) = (viewings[chain.last().at], viewings[play.at])
  order = match play.step - chain.last().step {
    1 => Order.very_next
    0 if is_resumed(chain, play, show, viewings) => :resumed
    ahead if 1 < ahead <= most_skipped + 1 => :skipping
    else => return none
  }

  if clash(before, now) { return none }
  pause_cost = if now.start - before.start > long_pause { long_pause_cost } else { 0 }
  order.cost + chain.seat_for(play.habit).cost + pause_cost
}

// Whether playing the chain's latest episode again is the same viewer going on with it. A history
// can't prove that, so any of these will do.
fn is_resumed(chain: Chain, play: Play, show: Show, viewings: [Viewing]) -> Bool {
  last = chain.last()
  (before, now) = (viewings[last.at], viewings[play.at])
  if before.seconds is some(seconds) and show.is_unfinished(seconds) { return true }
  if last.habit == play.habit and now.start - before.start < soon { return true }

  // Their plays of it add up to less than an episode and a half. Without lengths, the screen
  // decides.
  so_far = chain.plays[chain.plays.partition_point(it => it.step < last.step)..]
  if seconds_played(so_far, viewings) is some(earlier)
      and now.seconds is some(seconds)
      and show.usual_seconds is some(usual) {
    return (earlier + seconds) * 2 < usual * 3
  }

  last.habit.screen == play.habit.screen
}

fn Chain.seat_for(self, habit: Habit) -> Seat {
  if @habits.has(habit) { return :usual }
  if @habits.any(known => known.screen == habit.screen) { :new_time_of_day } else { :new_screen }
}

// Whether it's the very next episode, on a screen and at a time of day that the chain has had.
fn Chain.expects(self, play: Play) -> Bool {
  play.step == @last().step + 1 and @habits.has(play.habit)
}

fn Chain.is_under_way(self) -> Bool { @plays[0].step < @last().step }

fn Chain.last(self) -> read Play { @plays[@plays.size - 1] }

// Whether both were under way at the same time, which takes two viewers. A single play is more
// likely a look back at a favorite.
pub fn are_rivals(a: Chain, b: Chain) -> Bool {
  a.plays.size > 1
    and b.plays.size > 1
    and a.plays[0].at < b.last().at
    and b.plays[0].at < a.last().at
}
