// What the claims in bookmarks.stet mean by the right next episode. None of this is run. It's kept
// apart from the code that it judges, so that one slip can't change both.
import ../grouping/shows { Play, Show, is_same_episode, length_of }
import ../rules/family { PersonId }
import ../rules/verdicts { Verdict }
import ../rules/viewing { Episode, Viewing }
import ./bookmarks { Bookmark, Next }

// It follows the rule, both with the guesses and without them, and does neither of the harms.
pub spec fn is_right(
  bookmark: Bookmark,
  show: Show,
  theirs: [Play],
  viewings: [Viewing],
  verdicts: [Verdict],
) -> Bool {
  certain = answered_of(theirs, verdicts)
  is_next(bookmark.next, show, theirs, viewings)
    and not is_seen(bookmark.next, show, theirs)
    and not skips_numbers(bookmark.next, show, theirs)
    and if bookmark.by_answers is some(next) {
      is_next(next, show, certain, viewings) and not skips_numbers(next, show, certain)
    } else {
      certain.is_empty()
    }
}

// The rule, for someone whose plays of the show are `theirs`.
pub spec fn is_next(next: Next, show: Show, theirs: [Play], viewings: [Viewing]) -> Bool {
  any furthest in 0..show.episodes.size {
    theirs.any(play => play.step == furthest)
      and theirs.all(play => play.step <= furthest)
      and if are_behind(show, theirs, show.episodes[furthest].season) {
        is_next_by_numbers(next, show, theirs, viewings, show.episodes[furthest].season)
      } else {
        is_next_from(next, furthest, furthest + 1, show, theirs, viewings)
      }
  }
}

// They've played a numbered episode of this season, and the family has played a higher one than
// any of theirs.
pub spec fn are_behind(show: Show, theirs: [Play], season: Int) -> Bool {
  theirs.any(play => number_at(show, play.step, season) >= 0)
    and any step in 0..show.episodes.size {
      theirs.all(play => number_at(show, play.step, season) < number_at(show, step, season))
    }
}

// It goes from their highest number to the family's next, as if there were no other episodes.
spec fn is_next_by_numbers(
  next: Next,
  show: Show,
  theirs: [Play],
  viewings: [Viewing],
  season: Int,
) -> Bool {
  any highest in 0..show.episodes.size {
    theirs.any(play => play.step == highest)
      and theirs.all(play => number_at(show, play.step, season) <= number_at(show, highest, season))
      and any higher in 0..show.episodes.size {
        number_at(show, higher, season) > number_at(show, highest, season)
          and is_next_from(next, highest, higher, show, theirs, viewings)
      }
  }
}

// It's -1 unless that's a numbered episode of this season.
pub spec fn number_at(show: Show, step: Int, season: Int) -> Int {
  episode = show.episodes.get(step) else return -1
  if episode.season == season { episode.number else -1 } else { -1 }
}

spec fn is_next_from(
  next: Next,
  last: Int,
  onward: Int,
  show: Show,
  theirs: [Play],
  viewings: [Viewing],
) -> Bool {
  show.episodes.get(last) is some(episode)
    and if is_broken_off(show, theirs.filter(play => play.step == last), viewings) {
      next == :finish(episode)
    } else {
      comes_after(next, episode, show.episodes.get(onward))
    }
}

// The lengths are all known, and add up to less than half of the usual one.
spec fn is_broken_off(show: Show, sittings: [Play], viewings: [Viewing]) -> Bool {
  show.usual_seconds is some(usual)
    and sittings.all(play => viewings.get(play.at)?.seconds is not none)
    and 2 * sittings.sum(play => length_of(play, viewings)) < usual
}

// `played` is the one after `last` among those that the family has played. It's never passed over,
// and nor is a number, and only a case that names `last` may assume that its season has ended.
pub spec fn comes_after(next: Next, last: Episode, played: Episode?) -> Bool {
  match next {
    :finish(_) => false
    :known(episode) => played is some(later)
      and later.season == last.season
      and if last.number is some(number) and later.number is not none {
        episode.season == last.season and episode.number is some(its) and its == number + 1
      } else {
        episode == later
      }
    :new_season(first, ended) => played is some(later)
      and later.season > last.season
      and ended == last
      and if later.season == last.season + 1 and later.number is none | some(0 | 1) {
        first == later
      } else {
        first.season == last.season + 1 and first.number == 1
      }
    :beyond(episode) => played is none
      and last.number is some(number)
      and episode.number is some(its)
      and episode.season == last.season
      and its == number + 1
    :season_beyond(first, ended) => played is none
      and ended == last
      and last.season > 1
      and last.number is not none
      and first.season == last.season + 1
      and first.number == 1
    :after(episode) => played is none and last.number is none | some(9999) and episode == last
  }
}

// The harm: being told to start on an episode that they've played.
pub spec fn is_seen(next: Next, show: Show, theirs: [Play]) -> Bool {
  next is :known(episode) | :new_season(episode, _) | :beyond(episode) | :season_beyond(episode, _)
    and any play in theirs {
      show.episodes.get(play.step) is some(seen) and is_same_episode(seen, episode)
    }
}

// The other harm: the numbers show that there's more of their season to see, and they're sent
// anywhere but to their highest number or the one after it.
pub spec fn skips_numbers(next: Next, show: Show, theirs: [Play]) -> Bool {
  any play in theirs {
    show.episodes.get(play.step) is some(seen)
      and seen.number is some(number)
      and theirs.all(
        other => show.episodes.get(other.step) is some(it)
          and (it.season < seen.season
            or (it.season == seen.season and (it.number else 0) <= number))
      )
      and show.episodes.any(it => it.season == seen.season and (it.number else 0) > number)
      and not (next is :finish(offered) | :known(offered)
        and offered.season == seen.season
        and offered.number is some(its)
        and number <= its <= number + 1)
  }
}

pub spec fn plays_by(id: PersonId, show: Show, verdicts: [Verdict]) -> [Play] {
  show.plays.filter(play => play.at < verdicts.size and verdicts[play.at].watchers().has(id))
}

pub spec fn answered_of(plays: [Play], verdicts: [Verdict]) -> [Play] {
  plays.filter(play => play.at < verdicts.size and verdicts[play.at] is :answered(_))
}
