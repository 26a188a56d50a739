// When a viewing that has only a day is the same as one that has a time, as it is in Netflix's two
// exports of one history.
import ../reading/titles { first_reading }
import ../reading/wording { Wording }
import ./viewing { Viewing, day, unknown_screen }

// They're on the same day by the family's clocks and have the same title, and the first doesn't
// name another screen.
pub spec fn is_match(by_day: Viewing, timed: Viewing) -> Bool {
  may_be(by_day, timed)
    and Wording(first_reading(by_day)).agrees_with(Wording(first_reading(timed)))
}

// All of that but the title.
pub spec fn may_be(by_day: Viewing, timed: Viewing) -> Bool {
  not by_day.has_time
    and timed.has_time
    and (by_day.start + by_day.offset).floor_div(86_400)
      == (timed.start + timed.offset).floor_div(86_400)
    and (by_day.screen == unknown_screen or by_day.screen == timed.screen)
}

pub spec fn is_matched(viewing: Viewing, others: [Viewing]) -> Bool {
  others.any(other => is_match(viewing, other))
}

// For each viewing, the positions of the `others` that it matches. One with a time has none.
pub fn find_matches(viewings: [Viewing], others: [Viewing]) -> List<List<Size>> {
  claim result.size == viewings.size
  claim every at, found in result {
    every other in found {
      other < others.size and is_match(viewings[at], others[other])
    }
  }

  claim every at, found in result {
    every other in 0..others.size {
      if is_match(viewings[at], others[other]) { found.has(other) }
    }
  }

  // Titles are slow to compare, so they're only looked at on days that have both kinds.
  days = Set.of(viewings.filter(it => not it.has_time).map(day_of))
  var timed = Map<Int, List<(Size, Wording)>>()
  for at, other in others {
    if other.has_time and days.has(day_of(other)) {
      timed.get_or_insert(day_of(other), []).push((at, Wording(first_reading(other))))
    }
  }

  viewings.map(viewing => {
    if viewing.has_time { return [] }
    that_day = timed.get(day_of(viewing)) else return []
    wording = Wording(first_reading(viewing))
    that_day
      .filter(
        ((at, its)) => wording.agrees_with(its)
          and (viewing.screen == unknown_screen or viewing.screen == others[at].screen)
      )
      .map(it => it.0)
  })
}

fn day_of(viewing: Viewing) -> Int { viewing.local_start().floor_div(day) }

// Leaves out those that have only a day and match one of the `others`.
pub fn unmatched(viewings: [Viewing], others: [Viewing]) -> List<Viewing> {
  claim every viewing in viewings { is_matched(viewing, others) or result.has(viewing) }
  claim every viewing in result { viewings.has(viewing) and not is_matched(viewing, others) }

  matches = find_matches(viewings, others)
  var left = List<Viewing>()
  for at, viewing in viewings {
    if matches[at].is_empty() { left.push(viewing) }
  }

  left
}
