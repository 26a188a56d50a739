// All that has been pasted in. It only grows, so an answer stays with its viewing.
import json { Json }
import ./viewing { Episode, Viewing }

pub type History {
  pub readonly viewings: List<Viewing> = [],
  pub is_sample: Bool = false,
  // The id of the first viewing that was added by a page that saves titles.
  titled_from: Int? = none,
}
  claim every at in 0..@viewings.size { @viewings[at].id == at }
  claim every method { @viewings.starts_with(old @viewings) }

pub History is Json

pub fn History.new() -> History { History {} }

// Those that were saved without their titles.
pub fn History.untitled(self) -> List<Viewing> {
  @viewings.filter(viewing => viewing.id < (@titled_from else @viewings.size))
}

// Returns how many were new, since a later export repeats all that an earlier one had.
pub fn History.add(edit self, viewings: [Viewing]) -> Int {
  claim @viewings.size == old @viewings.size + result
  claim result >= 0 and @viewings[..old @viewings.size] == old @viewings

  // They're all here afterward, so adding them again adds nothing.
  claim every viewing in viewings { is_among(viewing, @viewings) }
  claim if viewings.all(viewing => is_among(viewing, old @viewings)) { result == 0 }

  // An overlap can't be missed for want of a length that was pasted.
  claim every line in viewings {
    every saved in @viewings {
      if is_repeat(saved, line) { (saved.seconds else 0) >= (line.seconds else 0) }
    }
  }

  // Each new one is a pasted line, unchanged but for its id, and repeats nothing before it.
  claim every at in old @viewings.size..@viewings.size {
    any line in viewings { @viewings[at] == Viewing { ..line, id: at } }
  }

  claim every at in old @viewings.size..@viewings.size {
    every earlier in 0..at { not is_repeat(@viewings[at], @viewings[earlier]) }
  }

  if @titled_from is none { @titled_from = @viewings.size }
  fresh = unseen(viewings, @viewings)
  for at, viewing in fresh {
    invariant every done in 0..at {
      @viewings[old @viewings.size + done]
        == Viewing { ..fresh[done], id: old @viewings.size + done }
    }

    @viewings.push(Viewing { ..viewing, id: @viewings.size })
  }

  fresh.size
}

pub fn unseen(viewings: [Viewing], known: [Viewing]) -> List<Viewing> {
  // Only a repeat is dropped, and every repeat is.
  claim every viewing in viewings { is_among(viewing, known) or is_among(viewing, result) }
  claim every viewing in result { viewings.has(viewing) and not is_among(viewing, known) }
  claim every at in 0..result.size {
    every earlier in 0..at { not is_repeat(result[at], result[earlier]) }
  }

  var seen = Set.of(known.map(by_instant) + known.map(by_clock)), fresh = List<Viewing>()
  for at, viewing in viewings {
    invariant every earlier in known {
      seen.has(by_instant(earlier)) and seen.has(by_clock(earlier))
    }

    invariant every earlier in fresh {
      seen.has(by_instant(earlier)) and seen.has(by_clock(earlier))
    }

    invariant every key in seen { is_key_of_any(key, known) or is_key_of_any(key, fresh) }
    invariant every done in viewings[..at] { is_among(done, known) or is_among(done, fresh) }

    (instant, clock) = (by_instant(viewing), by_clock(viewing))
    if seen.has(instant) or seen.has(clock) { continue }
    _ = seen.add(instant)
    _ = seen.add(clock)
    fresh.push(viewing)
  }

  fresh
}

spec fn is_key_of_any(key: Identity, viewings: [Viewing]) -> Bool {
  viewings.any(it => key == by_instant(it) or key == by_clock(it))
}

spec fn is_among(viewing: Viewing, others: [Viewing]) -> Bool {
  others.any(it => is_repeat(it, viewing))
}

// The same thing was started on the same screen at the same time. This doesn't use `Identity`, so
// that a slip there can't drop a viewing unnoticed.
spec fn is_repeat(a: Viewing, b: Viewing) -> Bool {
  (a.show, a.episode, a.screen, a.has_time) == (b.show, b.episode, b.screen, b.has_time)
    and (a.start == b.start or a.start + a.offset == b.start + b.offset)
}

// If the device moves to another time zone, a line in UTC keeps its instant, and any other keeps
// its time by the clock. So a viewing is known by either.
type Start = instant(Int) | clock(Int)
data Identity { show: Text, episode: Episode?, screen: Text, has_time: Bool, start: Start }

fn by_instant(viewing: Viewing) -> Identity { identity(viewing, :instant(viewing.start)) }

fn by_clock(viewing: Viewing) -> Identity { identity(viewing, :clock(viewing.local_start())) }

fn identity(viewing: Viewing, start: Start) -> Identity {
  Viewing { show, episode, screen, has_time, .. } = viewing
  Identity { show, episode, screen, has_time, start }
}
