// How a person is shown, in the same color everywhere.
import avatar
import ../rules/family { Person }

// The style sheet has this many colors for people, and a larger family reuses them.
const colors = 8

pub fn shade(person: Person) -> Int { person.color % colors }

pub view Face(person: Person) {
  <avatar.Avatar name={person.name} class="face shade-{shade(person)}" aria-hidden="true"/>
}
