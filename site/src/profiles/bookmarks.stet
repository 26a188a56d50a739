// Where a person has got to in each series, and what they should put on next.
import ../grouping/shows { Play, Show, is_running_order, is_same_episode, seconds_played }
import ../rules/family { PersonId }
import ../rules/verdicts { Verdict }
import ../rules/viewing { Episode, Ordinal, Viewing }
import ./next_rule {
  answered_of, are_behind, comes_after, is_next, is_right, is_seen, number_at, plays_by,
  skips_numbers,
}

// A history lists only what was played, so it can't tell how long a season or a series is. The
// cases say how much is known.
pub type Next =
  | finish(Episode)  // They stopped before halfway.
  | known(Episode)  // Someone has played it, or a later one of its season.
  | new_season(first: Episode, after: Episode)  // Someone has played a later season.
  | beyond(Episode)  // Nobody has got this far.
  | after(Episode)  // The same, if episodes have no numbers.
  | season_beyond(first: Episode, after: Episode)  // The same, if the season looks complete.

// `answered` and `guessed` count episodes. `by_answers` is what would be next without the guesses,
// and `latest` is the position of their last viewing.
pub data Bookmark {
  key show: Size,
  next: Next,
  by_answers: Next?,
  answered: Size,
  guessed: Size,
  latest: Size,
}

pub fn Bookmark.is_guess(self) -> Bool {
  claim result or @by_answers == @next

  @by_answers != @next
}

// One for each series that they've watched any of, the most recent first.
pub fn bookmarks(
  id: PersonId,
  shows: [Show],
  viewings: [Viewing],
  verdicts: [Verdict],
) -> List<Bookmark> {
  claim every index, show in shows {
    result.any(it => it.show == index)
      == (not show.episodes.is_empty() and not plays_by(id, show, verdicts).is_empty())
  }

  claim result.all_distinct(it => it.show)
  claim every bookmark in result {
    shows.get(bookmark.show) is some(show)
      and is_right(bookmark, show, plays_by(id, show, verdicts), viewings, verdicts)
  }

  var found = List<Bookmark>()
  for index, show in shows {
    invariant every bookmark in found {
      bookmark.show < index
        and is_right(
          bookmark,
          shows[bookmark.show],
          plays_by(id, shows[bookmark.show], verdicts),
          viewings,
          verdicts,
        )
    }

    if show.is_film() { continue }
    theirs = show.plays.filter(play => verdicts[play.at].watchers().has(id))
    certain = theirs.filter(play => verdicts[play.at] is :answered(_))
    prove theirs == plays_by(id, show, verdicts)
    prove certain == answered_of(theirs, verdicts)
    next = next_episode(show, theirs, viewings) else continue
    answered = count_episodes(certain)
    found.push(Bookmark {
      show: index,
      next,
      by_answers: next_episode(show, certain, viewings),
      answered,
      guessed: count_episodes(theirs) - answered,
      latest: theirs[theirs.size - 1].at,
    })
  }

  found.sorted_by(bookmark => -bookmark.latest)
}

fn count_episodes(plays: [Play]) -> Size { Set.of(plays.map(play => play.step)).size }

// It goes by their furthest episode, so that looking back at an old one doesn't lose their place.
fn next_episode(show: Show, theirs: [Play], viewings: [Viewing]) -> Next? {
  claim if result is some(next) { is_next(next, show, theirs, viewings) } else { theirs.is_empty() }
  claim if result is some(next) { not theirs.is_empty() and not is_seen(next, show, theirs) }
  claim if result is some(next) { not skips_numbers(next, show, theirs) }

  furthest = try theirs.map(play => play.step).max()
  (last, onward) =
    by_numbers(show, theirs, show.episodes[furthest].season) else (furthest, furthest + 1)
  sittings = theirs.filter(play => play.step == last)
  if seconds_played(sittings, viewings) is some(seconds) and show.is_unfinished(seconds) {
    return :finish(show.episodes[last])
  }

  following(show.episodes, last, onward)
}

// The steps of their highest number in this season and of the family's next, if there are both.
// Then the episodes with no number are left aside, since a special can be watched at any point.
fn by_numbers(show: Show, theirs: [Play], season: Ordinal) -> (Size, Size)? {
  require theirs.all(play => play.step < show.episodes.size)
  claim (result is not none) == are_behind(show, theirs, season)
  claim if result is some((highest, higher)) {
    theirs.any(play => play.step == highest)
      and theirs.all(play => number_at(show, play.step, season) <= number_at(show, highest, season))
      and 0 <= number_at(show, highest, season) < number_at(show, higher, season)
      and highest < higher < show.episodes.size
  }

  highest = try theirs
    .map(play => play.step)
    .filter(step => is_numbered_in(show.episodes[step], season))
    .max()
  for step in highest + 1..show.episodes.size {
    if is_numbered_in(show.episodes[step], season) { return (highest, step) }
  }

  none
}

fn is_numbered_in(episode: Episode, season: Ordinal) -> Bool {
  episode.season == season and episode.number is not none
}

// `onward_step` is where the family's next episode is, or would be.
fn following(episodes: [Episode], step: Size, onward_step: Size) -> Next {
  require step < episodes.size and step < onward_step
  proved require is_running_order(episodes)
  claim comes_after(result, episodes[step], episodes.get(onward_step))
  claim if result is :known(next) | :new_season(next, _) | :beyond(next) | :season_beyond(next, _) {
    every seen in 0..=step { not is_same_episode(episodes[seen], next) }
  }

  last = episodes[step]
  same_season = one_after(last)
  next_season = Ordinal.of(last.season + 1).map(season => Episode { season, number: 1 })
  match episodes.get(onward_step) {
    some(next) if next.season == last.season => :known(sooner(same_season, next))
    some(next) => :new_season(sooner(next_season, next), last)
    none => {
      onward = same_season else return :after(last)
      first = next_season else return :beyond(onward)
      if ends_like_the_season_before(episodes, last) {
        :season_beyond(first, last)
      } else {
        :beyond(onward)
      }
    }
  }
}

fn one_after(episode: Episode) -> Episode? {
  Episode { season: episode.season, number: try Ordinal.of((try episode.number) + 1) }
}

// The next episode that was played, unless the numbers show that the family skipped some.
fn sooner(by_number: Episode?, played: Episode) -> Episode {
  wanted = by_number else return played
  if (wanted.season, wanted.number else 0) < (played.season, played.number else 0) {
    wanted
  } else {
    played
  }
}

// Season 0 is where specials go, so it says nothing of how long the first is.
fn ends_like_the_season_before(episodes: [Episode], last: Episode) -> Bool {
  last.season > 1
    and episodes.last_where(episode => episode.season == last.season - 1)?.number == last.number
}
