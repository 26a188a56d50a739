import ../grouping/shows { find_shows }
import ../rules/fixtures { ana, ben, episode, film }

const hers = Verdict.answered(:people([ana]))
const his = Verdict.answered(:people([ben]))

fn code(season: Int, number: Int) -> Episode { Episode { season, number } }

// Each episode is played on a day of its own.
fn bookmark_after(plays: [(Episode, Verdict)]) -> Bookmark? {
  viewings = List.filled_by(plays.size, i => Viewing { ..episode(1, i), episode: plays[i].0 })
  bookmarks(ana, find_shows(viewings), viewings, plays.map(play => play.1)).first()
}

test "what's next follows the furthest episode, and not the latest or someone else's" {
  plays = [(code(1, 4), hers), (code(1, 2), hers), (code(1, 9), his)]
  expect bookmark_after(plays)?.next == Next.known(code(1, 5))
}

test "a season ends where the family's viewings of it do" {
  expect bookmark_after([(code(1, 8), hers), (code(2, 3), his)])?.next
    == Next.new_season(code(2, 1), code(1, 8))
}

test "past the end of the history, a season is taken to be as long as the one before" {
  expect bookmark_after([(code(1, 8), hers), (code(2, 7), hers)])?.next == Next.beyond(code(2, 8))
  expect bookmark_after([(code(1, 8), hers), (code(2, 8), hers)])?.next
    == Next.season_beyond(code(3, 1), code(2, 8))
}

test "episodes without numbers follow the order in which they were first played" {
  (rain, fog) = (Episode { season: 1, name: "Rain" }, Episode { season: 1, name: "Fog" })
  expect bookmark_after([(rain, hers), (fog, his)])?.next == Next.known(fog)
  expect bookmark_after([(rain, hers), (fog, hers)])?.next == Next.after(fog)
}

test "an episode with no number, or numbered 0, isn't passed over" {
  (finale, pilot) = (Episode { season: 1, name: "Finale" }, Episode { season: 2, name: "Pilot" })
  expect bookmark_after([(code(1, 3), hers), (finale, his)])?.next == Next.known(finale)
  opening = each(pilot, code(2, 0))
  expect bookmark_after([(code(1, 3), hers), (opening, his), (code(2, 2), his)])?.next
    == Next.new_season(opening, code(1, 3))
}

test "someone who's behind in a season goes by its numbers, whoever played the special" {
  special = Episode { season: 1, name: "Special" }
  plays = [(code(1, 1), hers), (special, each(hers, his)), (code(1, 2), his)]
  expect bookmark_after(plays)?.next == Next.known(code(1, 2))
}

test "a special is someone's place if they're level with the family, or have seen no number" {
  special = Episode { season: 1, name: "Special" }
  expect bookmark_after([(code(1, 3), each(hers, his)), (special, hers)])?.next
    == Next.after(special)
}

test "a season's end is said to be assumed even if its episodes have no numbers" {
  (fog, rain) = (Episode { season: 1, name: "Fog" }, Episode { season: 2, name: "Rain" })
  expect bookmark_after([(fog, hers), (rain, his)])?.next == Next.new_season(rain, fog)
  expect bookmark_after([(fog, hers), (code(3, 5), his)])?.next == Next.new_season(code(2, 1), fog)
}

test "the highest number that can be read isn't followed by itself" {
  expect bookmark_after([(code(1, 9999), hers)])?.next == Next.after(code(1, 9999))
  expect bookmark_after([(code(9998, 1), hers), (code(9999, 1), hers)])?.next
    == Next.beyond(code(9999, 2))
}

test "a bookmark is a guess only if a guess moved it" {
  guess = Verdict.guessed([ana])
  expect bookmark_after([(code(1, 1), hers), (code(1, 2), guess), (code(1, 1), guess)])
      is some(moved)
    and moved.is_guess()
    and moved.by_answers == Next.known(code(1, 2))
    and (moved.answered, moved.guessed) == (1, 1)
  expect bookmark_after([(code(1, 1), guess), (code(1, 2), hers)])?.is_guess() == false
}

test "an episode that was broken off is next, until its sittings add up to half" {
  short = Viewing { ..episode(3, 3), seconds: 500 }
  viewings = [episode(1, 0), episode(1, 1), episode(2, 2), short, short]
  shows = find_shows(viewings)
  expect bookmarks(ana, shows, viewings, [hers, hers, hers, hers, his])[0].next
    == :finish(code(1, 3))
  expect bookmarks(ana, shows, viewings, List.filled(5, hers))[0].next == :beyond(code(1, 4))
}

test "there's a bookmark for each of their series, the latest first, and none for a film" {
  viewings = [
    film("TV", 0, 90),
    episode(1, 1),
    episode(1, 2, show: "Roses"),
    episode(1, 3, show: "His"),
  ]
  expect bookmarks(ana, find_shows(viewings), viewings, [hers, hers, hers, his]).map(it => it.show)
    == [2, 1]
}

type Small = Int where 1 <= it <= 4

test "nobody is told to watch an episode that they've seen" (picks: List<(Small, Small, Bool)>) {
  plays = picks.map(
    ((season, number, is_hers)) => (code(season, number), if is_hers { hers } else { his })
  )
  bookmark = bookmark_after(plays)
  expect (bookmark is none) == not picks.any(pick => pick.2)
  if bookmark?.next
      is some(:known(next) | :new_season(next, _) | :beyond(next) | :season_beyond(next, _)) {
    expect picks.all(
      ((season, number, is_hers)) => not is_hers
        or (season, number) < (Int(next.season), next.number else 0)
    )
  }
}

type Few = Int where 0 <= it <= 3
type Minutes = Int where 1 <= it <= 6
type Label = number(Few) | name(Bool)
type Who = ana_alone | both | guessed_ana | ben_alone | nobody
data Sitting { season: Few, label: Label, minutes: Minutes?, who: Who }

table verdict_for(who: Who) -> Verdict {
  :ana_alone   => hers
  :both        => Verdict.answered(:people([ben, ana]))
  :guessed_ana => Verdict.guessed([ana])
  :ben_alone   => his
  :nobody      => Verdict.open
}

fn Sitting.episode(self) -> Episode {
  match @label {
    :number(number) => code(@season, number)
    :name(is_fog) => Episode { season: @season, name: if is_fog { "Fog" } else { "Rain" } }
  }
}

// As each is first played, it goes in front of the first that's known to come after it.
fn model_order(sittings: [Sitting]) -> List<Episode> {
  var order = List<Episode>()
  for new in sittings.map(it => it.episode()) {
    if order.has(new) { continue }
    at = order.find_where(
      it => it.season > new.season
        or (it.season == new.season and new.number is some(number) and (it.number else -1) > number)
    )
    order.insert(at else order.size, new)
  }

  order
}

fn highest_number(sittings: [Sitting], season: Few) -> Ordinal? {
  sittings.filter(it => it.season == season).filter_map(it => it.episode().number).max()
}

// README.md's rule for a person who watched `theirs`, out of the family's `all`.
fn model_next(all: [Sitting], theirs: [Sitting]) -> Next? {
  season = try theirs.map(it => it.season).max()
  is_behind = highest_number(theirs, season) is some(highest)
    and highest < (highest_number(all, season) else 0)
  order = model_order(all).filter(it => not is_behind or it.number is not none)
  at = try order.find_last_where(it => theirs.any(sitting => sitting.episode() == it))
  last = order[at]
  spent = theirs.filter(it => it.episode() == last).map(it => it.minutes)
  lengths = all.filter_map(it => it.minutes).sorted()
  if not spent.has(none) and 2 * spent.sum(it => it else 0) < lengths[lengths.size / 2] {
    return :finish(last)
  }

  if order.get(at + 1) is some(played) {
    if played.season == last.season {
      is_numbered = last.number is not none and played.number is not none
      return :known(if is_numbered { code(last.season, (last.number else 0) + 1) } else { played })
    }

    is_opening = played.season == last.season + 1 and played.number is none | some(0)
    return :new_season(if is_opening { played } else { code(last.season + 1, 1) }, last)
  }

  number = last.number else return :after(last)
  season_before = order.filter(it => it.season == last.season - 1)
  is_full = last.season >= 2 and season_before.last()?.number == number
  if is_full { return :season_beyond(code(last.season + 1, 1), last) }
  :beyond(code(last.season, number + 1))
}

test "a bookmark agrees with a plain model" (sittings: List<Sitting>) {
  viewings = List.filled_by(sittings.size, i => Viewing {
    ..episode(1, i),
    episode: sittings[i].episode(),
    seconds: sittings[i].minutes.map(it => it * 60),
  })

  found = bookmarks(ana, find_shows(viewings), viewings, sittings.map(it => verdict_for(it.who)))
  answered = sittings.filter(it => it.who is :ana_alone | :both)
  theirs = sittings.filter(it => it.who is :ana_alone | :both | :guessed_ana)
  expect found.size <= 1 and found.first()?.next == model_next(sittings, theirs)
  for bookmark in found {
    expect bookmark.by_answers == model_next(sittings, answered)
    expect bookmark.answered == model_order(answered).size
    expect bookmark.answered + bookmark.guessed == model_order(theirs).size
  }
}
