// Gathers the positions that have equal keys. Groups come in the order of their first positions.
pub fn group_positions<K: Key + Copy + Owned>(keys: [K]) -> List<List<Size>> {
  // Nothing is left out, and no group is empty or mixes two keys.
  claim every at in 0..keys.size {
    any group in result { group.has(at) }
  }

  claim every group in result {
    not group.is_empty() and every at in group { at < keys.size and keys[at] == keys[group[0]] }
  }

  // No position is listed twice: each group ascends, and equal keys are never parted.
  claim every group in result { ascends(group) }
  claim every i in 0..result.size {
    every j in 0..i { keys[result[i][0]] != keys[result[j][0]] }
  }

  var groups = Map<K, List<Size>>()
  for at, key in keys {
    invariant every done in 0..at { groups.get(keys[done]) is some(group) and group.has(done) }
    invariant every shared, group in groups {
      not group.is_empty() and every member in group { member < at and keys[member] == shared }
    }

    invariant every _, group in groups { ascends(group) }

    groups.get_or_insert(key, []).push(at)
  }

  groups.values()
}

pub spec fn ascends(positions: [Size]) -> Bool {
  every later in 0..positions.size {
    every earlier in 0..later { positions[earlier] < positions[later] }
  }
}
