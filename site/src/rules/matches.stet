// When a viewing that has only a day is the same as one that has a time, as it is in Netflix's two
// exports of one history.
import ../titles/title { Title, first_reading }
import ../titles/wording { Wording }
import ./viewing { Viewing, day, unknown_screen }

// They're on the same day by the family's clocks and have the same title, and the first doesn't
// name another screen.
pub spec fn is_match(by_day: Viewing, timed: Viewing) -> Bool {
  may_be(by_day, timed)
    and Wording(first_reading(by_day)).agrees_with(Wording(first_reading(timed)))
}

// All of that but the title.
pub spec fn may_be(by_day: Viewing, timed: Viewing) -> Bool {
  not by_day.has_time
    and timed.has_time
    and (by_day.start + by_day.offset).floor_div(86_400)
      == (timed.start + timed.offset).floor_div(86_400)
    and (by_day.screen == unknown_screen or by_day.screen == timed.screen)
}

pub spec fn is_matched(viewing: Viewing, others: [Viewing]) -> Bool {
  others.any(other => is_match(viewing, other))
}

// For each viewing, the positions of the `others` that it matches. One with a time has none.
pub fn find_matches(viewings: [Viewing], others: [Viewing]) -> List<List<Size>> {
  claim result.size == viewings.size
  claim every at, found in result {
    every other in found {
      other < others.size and is_match(viewings[at], others[other])
    }
  }

  claim every at, found in result {
    every other in 0..others.size {
      if is_match(viewings[at], others[other]) { found.has(other) }
    }
  }

  // Titles are slow to compare, so they're only looked at on days that have both kinds.
  days = Set.of(viewings.filter(it => not it.has_time).map(day_of))
  var timed = Map<Int, List<(Size, Wording)>>()
  for at, other in others {
    invariant every on_day, found in timed {
      every (done, its) in found {
        done < at
          and others[done].has_time
          and day_of(others[done]) == on_day
          and its == Wording(first_reading(others[done]))
      }
    }

    invariant every done in 0..at {
      if others[done].has_time and days.has(day_of(others[done])) {
        timed.get(day_of(others[done])) is some(found) and found.any(it => it.0 == done)
      }
    }

    if other.has_time and days.has(day_of(other)) {
      timed.get_or_insert(day_of(other), []).push((at, Wording(first_reading(other))))
    }
  }

  viewings.map(viewing => {
    if viewing.has_time { return [] }
    that_day = timed.get(day_of(viewing)) else return []
    wording = Wording(first_reading(viewing))
    that_day
      .filter(
        ((at, its)) => wording.agrees_with(its)
          and (viewing.screen == unknown_screen or viewing.screen == others[at].screen)
      )
      .map(it => it.0)
  })
}

fn day_of(viewing: Viewing) -> Int { viewing.local_start().floor_div(day) }

// Leaves out those that have only a day and match one of the `others`.
pub fn unmatched(viewings: [Viewing], others: [Viewing]) -> List<Viewing> {
  claim every viewing in viewings { is_matched(viewing, others) or result.has(viewing) }
  claim every viewing in result { viewings.has(viewing) and not is_matched(viewing, others) }

  matches = find_matches(viewings, others)
  var left = List<Viewing>()
  for at, viewing in viewings {
    if matches[at].is_empty() { left.push(viewing) }
  }

  left
}

// For each saved viewing, the position of the line that gives it a time, if one does.
pub fn choose_lines(saved: [Viewing], lines: [Viewing]) -> List<Size?> {
  claim result.size == saved.size
  claim every at, chosen in result {
    if chosen is some(line) { line < lines.size and is_match(saved[at], lines[line]) }
  }

  // Each line serves one viewing.
  claim every at, chosen in result {
    every other in 0..at { chosen is none or chosen != result[other] }
  }

  // A line is left over only if each viewing that it matches has a longer one, or as long a one
  // that's no later.
  claim every at, chosen in result {
    every left in 0..lines.size {
      if is_match(saved[at], lines[left]) and not result.has(left) {
        chosen is some(line) and is_as_good(lines[line], lines[left])
      }
    }
  }

  matches = find_matches(saved, lines)
  var choices: List<Size?> = List.filled(saved.size, none), taken = Set<Size>()

  // Those with the fewest matches choose first, so that none is left without a line by one that
  // could have taken another. Then a line goes to the viewing that names its screen.
  turns = List
    .filled_by(saved.size, at => at)
    .sorted_by(at => (matches[at].size, saved[at].screen == unknown_screen))
  for turn, at in turns {
    invariant choices.size == saved.size
    invariant every left in turns[turn..] { choices[left] is none }
    invariant every line in taken { choices.has(line) }
    invariant every one, chosen in choices {
      if chosen is some(line) { taken.has(line) and matches[one].has(line) }
    }

    invariant every one, chosen in choices {
      every other in 0..one { chosen is none or chosen != choices[other] }
    }

    invariant every done in turns[..turn] {
      every left in matches[done] {
        taken.has(left) or (choices[done] is some(line) and is_as_good(lines[line], lines[left]))
      }
    }

    free = matches[at].filter(line => not taken.has(line))
    best = free.min_by(line => (-(lines[line].seconds else 0), lines[line].start)) else continue
    choices[at] = best
    _ = taken.add(best)
  }

  choices
}

spec fn is_as_good(a: Viewing, b: Viewing) -> Bool {
  (a.seconds else 0) > (b.seconds else 0) or (a.seconds == b.seconds and a.start <= b.start)
}

// The saved viewing becomes the line, so that it's known when the line is pasted again. It keeps
// its id, and a length or a number that the line lacks.
pub fn with_time(saved: Viewing, line: Viewing, is_untitled: Bool) -> Viewing {
  Viewing {
    ..line,
    id: saved.id,
    seconds: line.seconds else saved.seconds,
    title: title_to_save(first_reading(saved), first_reading(line), is_untitled),
  }
}

// Among viewings that were saved without their titles, one with none would be taken for another.
fn title_to_save(saved: Title, line: Title, is_untitled: Bool) -> Text? {
  if saved.episode?.number is not none and line.episode?.number is none { return saved.written() }
  if is_untitled { line.written() } else { line.whole }
}
