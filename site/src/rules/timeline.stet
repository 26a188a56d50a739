// The viewings in order of time, each with those that played on another screen meanwhile.
import ./viewing { Viewing, clash, day }

// The rest of the program names a viewing by its position here.
pub type Timeline { pub readonly viewings: List<Viewing>, pub readonly clashes: List<List<Size>> }
  claim @clashes.size == @viewings.size
  // No clash is missed.
  claim every i in 0..@viewings.size {
    every j in 0..@viewings.size {
      if i != j and clash(@viewings[i], @viewings[j]) { @clashes[i].has(j) }
    }
  }
  // No clash is made up.
  claim every i in 0..@viewings.size {
    every j in @clashes[i] {
      j < @viewings.size and i != j and clash(@viewings[i], @viewings[j])
    }
  }

pub fn Timeline.new(unsorted: [Viewing]) -> Timeline {
  claim is_permutation(result.viewings, unsorted)
  claim every at in 1..unsorted.size { result.viewings[at - 1].start <= result.viewings[at].start }

  viewings = unsorted.sorted_by(viewing => viewing.start)
  Timeline { viewings, clashes: List.filled_by(viewings.size, at => clashes_with(viewings, at)) }
}

// No viewing lasts more than a day, so only the neighbors within a day need a look.
fn clashes_with(viewings: [Viewing], at: Size) -> List<Size> {
  proved require at < viewings.size
  proved require every j in 0..viewings.size {
    every i in 0..j { viewings[i].start <= viewings[j].start }
  }

  claim every j in 0..viewings.size {
    if j != at and clash(viewings[at], viewings[j]) { result.has(j) }
  }

  claim every j in result {
    j < viewings.size and j != at and clash(viewings[at], viewings[j])
  }

  viewing = viewings[at]
  first = viewings.partition_point(other => other.start <= viewing.start - day)
  var found = List<Size>()
  for j in first..viewings.size {
    if viewings[j].start >= viewing.end() { break }
    if j != at and clash(viewing, viewings[j]) { found.push(j) }
  }

  found
}
