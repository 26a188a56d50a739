// A warning that an answer would put someone at two screens. Unlike a guess, an answer may do that,
// since a TV can be left on.
import ../household
import ../rules/family { PersonId }
import ./words { names, viewings_counted }

// The viewings that this answer would have someone watch along with another. The other may have an
// earlier answer, or be a part of this one.
pub fn doubled(people: [PersonId], positions: [Size]) -> List<Size> {
  in_this_answer = Set.of(positions)
  positions.filter(
    at => household.timeline.clashes[at].any(
      other => people.any(
        id => in_this_answer.has(other) or household.answers[other].watchers().has(id)
      )
    )
  )
}

pub view Conflict(people: List<PersonId>, positions: List<Size>, children: view()) {
  live count = doubled(people, positions).size
  live who = names(people.filter(id => not doubled([id], positions).is_empty()), household.family)

  if @count > 0 {
    <div class="alert warning" role="alert">
      <span>"That puts {@who} at two screens at once for {viewings_counted(@count)}."</span>
      children()
    </div>
  }
}
