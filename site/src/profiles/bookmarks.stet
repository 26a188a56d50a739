// Where a person has got to in each series, and what they should put on next.
import ../grouping/shows { Play, Show, seconds_played }
import ../rules/family { PersonId }
import ../rules/verdicts { Verdict }
import ../rules/viewing { Episode, Ordinal, Viewing }

// A history lists only what was played, so it can't tell how long a season or a series is. The
// cases say how much is known.
pub type Next =
  | finish(Episode)  // They stopped before halfway.
  | known(Episode)  // Someone has played it, or a later one of its season.
  | new_season(first: Episode, after: Episode)  // Someone has played a later season.
  | beyond(Episode)  // Nobody has got this far.
  | after(Episode)  // The same, if episodes have no numbers.

// `answered` and `guessed` count episodes. `by_answers` is what would be next without the guesses,
// and `latest` is the position of their last viewing.
pub data Bookmark {
  key show: Size,
  next: Next,
  by_answers: Next?,
  answered: Size,
  guessed: Size,
  latest: Size,
}

pub fn Bookmark.is_guess(self) -> Bool { @by_answers != @next }

// One for each series that they've watched any of, the most recent first.
pub fn bookmarks(
  id: PersonId,
  shows: [Show],
  viewings: [Viewing],
  verdicts: [Verdict],
) -> List<Bookmark> {
  var found = List<Bookmark>()
  for index, show in shows {
    if show.is_film() { continue }
    theirs = show.plays.filter(play => verdicts[play.at].watchers().has(id))
    certain = theirs.filter(play => verdicts[play.at] is :answered(_))
    next = next_episode(show, theirs, viewings) else continue
    answered = count_episodes(certain)
    found.push(Bookmark {
      show: index,
      next,
      by_answers: next_episode(show, certain, viewings),
      answered,
      guessed: count_episodes(theirs) - answered,
      latest: theirs[theirs.size - 1].at,
    })
  }

  found.sorted_by(bookmark => -bookmark.latest)
}

fn count_episodes(plays: [Play]) -> Size { Set.of(plays.map(play => play.step)).size }

// It goes by their furthest episode, so that looking back at an old one doesn't lose their place.
fn next_episode(show: Show, theirs: [Play], viewings: [Viewing]) -> Next? {
  furthest = try theirs.map(play => play.step).max()
  sittings = theirs.filter(play => play.step == furthest)
  if seconds_played(sittings, viewings) is some(seconds) and show.is_unfinished(seconds) {
    return :finish(show.episodes[furthest])
  }

  following(show.episodes, furthest)
}

fn following(episodes: [Episode], step: Size) -> Next {
  last = episodes[step]
  same_season = one_after(last)
  next_season = Ordinal.of(last.season + 1).map(season => Episode { season, number: 1 })
  match episodes.get(step + 1) {
    some(next) if next.season == last.season => :known(sooner(same_season, next))
    some(next) => :new_season(sooner(next_season, next), last)
    none => {
      onward = same_season else return :after(last)
      :beyond(
        if ends_like_the_season_before(episodes, last) { next_season else onward } else { onward }
      )
    }
  }
}

fn one_after(episode: Episode) -> Episode? {
  Episode { season: episode.season, number: try Ordinal.of((try episode.number) + 1) }
}

// The next episode that was played, unless the numbers show that the family skipped some.
fn sooner(by_number: Episode?, played: Episode) -> Episode {
  wanted = by_number else return played
  if (wanted.season, wanted.number else 0) < (played.season, played.number else 0) {
    wanted
  } else {
    played
  }
}

fn ends_like_the_season_before(episodes: [Episode], last: Episode) -> Bool {
  episodes.last_where(episode => episode.season == last.season - 1)?.number == last.number
}
