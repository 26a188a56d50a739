// All that has been pasted in. It only grows, so an answer stays with its viewing.
import json { Json }
import ./matches { choose_lines, find_matches, is_match, is_matched, may_be, unmatched, with_time }
import ./viewing { Episode, Length, Viewing }

pub type History {
  pub readonly viewings: List<Viewing> = [],
  pub is_sample: Bool = false,
  // The id of the first viewing that was added by a page that saves titles.
  titled_from: Int? = none,
}
  claim every at in 0..@viewings.size { @viewings[at].id == at }
  claim every method {
    @viewings.size >= old @viewings.size and every at, earlier in old @viewings {
      is_kept(earlier, @viewings[at]) or may_be(earlier, @viewings[at])
    }
  }

pub History is Json

pub fn History.new() -> History { History {} }

// Those that were saved without their titles.
pub fn History.untitled(self) -> List<Viewing> {
  @viewings.filter(
    viewing => viewing.id < (@titled_from else @viewings.size) and viewing.title is none
  )
}

// Returns how many were new, since a later export repeats all that an earlier one had.
// `other_readings` are the saved viewings under other names, which a line may repeat too.
pub fn History.add(edit self, viewings: [Viewing], other_readings: [Viewing] = []) -> Int {
  claim result >= 0 and @viewings.size == old @viewings.size + result

  // They're all known afterward, so adding them again adds nothing.
  spec known = old @viewings + other_readings
  claim every line in viewings {
    is_among(line, @viewings) or is_among(line, known) or is_matched(line, known + viewings)
  }

  claim if viewings.all(line => is_among(line, known) or is_matched(line, known + viewings)) {
    result == 0
  }

  // An overlap can't be missed for want of a length that was pasted, and no length is made up.
  claim every saved in @viewings { is_as_long_as_pasted(saved, viewings) }
  claim every at, saved in @viewings {
    (at < old @viewings.size and saved.seconds == (old @viewings)[at].seconds)
      or has_pasted_length(saved, viewings)
  }

  // A saved one stays as it was, or becomes a new line that it matches.
  claim every at, saved in old @viewings {
    is_kept(saved, @viewings[at]) or any line in viewings {
      is_match(saved, line)
        and not is_among(line, known)
        and is_kept(Viewing { ..line, id: at, title: @viewings[at].title }, @viewings[at])
    }
  }

  // No line serves two of them.
  claim every at, saved in old @viewings {
    every other in 0..@viewings.size {
      if other != at and @viewings[at].has_time != saved.has_time {
        not is_repeat(@viewings[at], @viewings[other])
      }
    }
  }

  // Each new one is a pasted line, but for its id and its length, and repeats nothing before it.
  claim every at in old @viewings.size..@viewings.size {
    any line in viewings {
      is_kept(Viewing { ..line, id: at }, @viewings[at]) and not is_matched(line, known + viewings)
    }
  }

  claim every at in old @viewings.size..@viewings.size {
    every earlier in 0..at { not is_repeat(@viewings[at], @viewings[earlier]) }
  }

  // The harm: nothing is added beside a viewing that has only a day and could have become it.
  claim every at in old @viewings.size..@viewings.size {
    every earlier, saved in old @viewings {
      if is_match(saved, @viewings[at]) { @viewings[earlier].has_time }
    }
  }

  count = @viewings.size
  titled_from = @titled_from else count
  fresh = new_lines(viewings, @viewings + other_readings)
  @viewings = lengthened(merged(@viewings, fresh, titled_from), viewings)
  @titled_from = titled_from
  @viewings.size - count
}

// The lines that neither repeat nor match anything, each once and at its full length.
pub fn new_lines(lines: [Viewing], known: [Viewing]) -> List<Viewing> {
  claim every line in lines {
    is_among(line, result) or is_among(line, known) or is_matched(line, known + lines)
  }

  claim every viewing in result {
    any line in lines {
      is_kept(line, viewing) and not is_among(line, known) and not is_matched(line, known + lines)
    }
  }

  claim every viewing in result {
    has_pasted_length(viewing, lines) and not is_among(viewing, known)
  }

  claim every at in 0..result.size {
    every earlier in 0..at { not is_repeat(result[at], result[earlier]) }
  }

  lengthened(unseen(unmatched(lines, known + lines), known), lines)
}

// Each of the `fresh` lines gives its time to a saved viewing, or else goes after them all.
fn merged(saved: [Viewing], fresh: [Viewing], titled_from: Int) -> List<Viewing> {
  proved require every line in fresh { not is_among(line, saved) }
  proved require every at in 0..fresh.size {
    every earlier in 0..at { not is_repeat(fresh[at], fresh[earlier]) }
  }

  claim result.size >= saved.size
  claim every line in fresh { is_among(line, result) }
  claim every at, before in saved {
    result[at] == before or any line in fresh {
      is_match(before, line) and has_become(before, line, result[at])
    }
  }

  claim every at in saved.size..result.size {
    any line in fresh { result[at] == Viewing { ..line, id: at } }
  }

  claim every at in 0..result.size {
    every other in 0..result.size {
      if other != at and (at >= saved.size or result[at] != saved[at]) {
        not is_repeat(result[at], result[other])
      }
    }
  }

  claim every at in saved.size..result.size {
    every earlier, before in saved {
      if is_match(before, result[at]) { result[earlier].has_time }
    }
  }

  choices = choose_lines(saved, fresh)
  kept = List.filled_by(saved.size, at => {
    line = choices[at] else return saved[at]
    with_time(saved[at], fresh[line], at < titled_from)
  })

  taken = Set.of(choices)
  rest = List.filled_by(fresh.size, at => at).filter(at => not taken.has(at))
  kept + List.filled_by(rest.size, at => Viewing { ..fresh[rest[at]], id: saved.size + at })
}

// An export that's made during a viewing gives it a shorter length than the next export does. So
// each of these gets the longest that it, or any line that repeats it, has.
fn lengthened(known: [Viewing], lines: [Viewing]) -> List<Viewing> {
  claim result.size == known.size
  claim every at, viewing in result {
    is_kept(known[at], viewing)
      and is_as_long_as_pasted(viewing, lines)
      and (viewing.seconds == known[at].seconds or has_pasted_length(viewing, lines))
  }

  (instants, clocks) = (longest(lines, by_instant), longest(lines, by_clock))
  known.map(viewing => Viewing {
    ..viewing,
    seconds: longer(
      viewing.seconds,
      longer(instants.get(by_instant(viewing)), clocks.get(by_clock(viewing))),
    ),
  })
}

fn longest(lines: [Viewing], identify: pure fn(Viewing) -> Identity) -> Map<Identity, Length> {
  var found = Map<Identity, Length>()
  for at, line in lines {
    invariant every done in lines[..at] {
      (found.get(identify(done)) else 0) >= (done.seconds else 0)
    }

    invariant every key, seconds in found {
      any done in lines { identify(done) == key and done.seconds == seconds }
    }

    key = identify(line)
    found[key] = longer(found.get(key), line.seconds) else continue
  }

  found
}

fn longer(a: Length?, b: Length?) -> Length? {
  if (a else 0) >= (b else 0) { a } else { b }
}

// Nothing has changed but its length, which is no shorter.
spec fn is_kept(before: Viewing, after: Viewing) -> Bool {
  after == Viewing { ..before, seconds: after.seconds }
    and (after.seconds else 0) >= (before.seconds else 0)
}

// It has its own id, and the line's time, screen, first reading and any length.
spec fn has_become(before: Viewing, line: Viewing, after: Viewing) -> Bool {
  after == Viewing {
    ..line,
    id: before.id,
    title: after.title,
    seconds: line.seconds else before.seconds,
  }
}

spec fn is_as_long_as_pasted(viewing: Viewing, lines: [Viewing]) -> Bool {
  every line in lines {
    if is_repeat(line, viewing) { (viewing.seconds else 0) >= (line.seconds else 0) }
  }
}

spec fn has_pasted_length(viewing: Viewing, lines: [Viewing]) -> Bool {
  any line in lines { is_repeat(line, viewing) and line.seconds == viewing.seconds }
}

fn unseen(viewings: [Viewing], known: [Viewing]) -> List<Viewing> {
  // Only a repeat is dropped, and every repeat is.
  claim every viewing in viewings { is_among(viewing, known) or is_among(viewing, result) }
  claim every viewing in result { viewings.has(viewing) and not is_among(viewing, known) }
  claim every at in 0..result.size {
    every earlier in 0..at { not is_repeat(result[at], result[earlier]) }
  }

  var seen = Set.of(known.map(by_instant) + known.map(by_clock)), fresh = List<Viewing>()
  for at, viewing in viewings {
    invariant every earlier in known {
      seen.has(by_instant(earlier)) and seen.has(by_clock(earlier))
    }

    invariant every earlier in fresh {
      seen.has(by_instant(earlier)) and seen.has(by_clock(earlier))
    }

    invariant every key in seen { is_key_of_any(key, known) or is_key_of_any(key, fresh) }
    invariant every done in viewings[..at] { is_among(done, known) or is_among(done, fresh) }

    (instant, clock) = (by_instant(viewing), by_clock(viewing))
    if seen.has(instant) or seen.has(clock) { continue }
    _ = seen.add(instant)
    _ = seen.add(clock)
    fresh.push(viewing)
  }

  fresh
}

// The `fresh` lines that may be saved viewings in another form, as when one export names the screen
// and another doesn't. They're on a day that has a saved viewing which none of the `lines` repeats
// or matches.
pub fn maybe_repeated(fresh: [Viewing], lines: [Viewing], saved: [Viewing]) -> List<Viewing> {
  if fresh.is_empty() { return [] }
  left = unmatched(unseen(saved, lines), lines)
  matched =
    Set.of(find_matches(lines, left).flat_map(positions => positions.map(at => left[at].id)))
  days = Set.of(left.filter(it => not matched.has(it.id)).map(it => it.date()))
  fresh.filter(viewing => days.has(viewing.date()))
}

spec fn is_key_of_any(key: Identity, viewings: [Viewing]) -> Bool {
  viewings.any(it => key == by_instant(it) or key == by_clock(it))
}

spec fn is_among(viewing: Viewing, others: [Viewing]) -> Bool {
  others.any(it => is_repeat(it, viewing))
}

// The same thing was started on the same screen at the same time. This doesn't use `Identity`, so
// that a slip there can't drop a viewing unnoticed.
spec fn is_repeat(a: Viewing, b: Viewing) -> Bool {
  (a.show, a.episode, a.screen, a.has_time) == (b.show, b.episode, b.screen, b.has_time)
    and (a.start == b.start or a.start + a.offset == b.start + b.offset)
}

// If the device moves to another time zone, a line in UTC keeps its instant, and any other keeps
// its time by the clock. So a viewing is known by either.
type Start = instant(Int) | clock(Int)
data Identity { show: Text, episode: Episode?, screen: Text, has_time: Bool, start: Start }

fn by_instant(viewing: Viewing) -> Identity { identity(viewing, :instant(viewing.start)) }

fn by_clock(viewing: Viewing) -> Identity { identity(viewing, :clock(viewing.local_start())) }

fn identity(viewing: Viewing, start: Start) -> Identity {
  Viewing { show, episode, screen, has_time, .. } = viewing
  Identity { show, episode, screen, has_time, start }
}
