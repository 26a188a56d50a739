// How a person is shown, in the same color everywhere.
import avatar
import ../household
import ../rules/family { Person, PersonId }
import ../rules/verdicts { Verdict }
import ./words { verdict_label }

// The style sheet has this many colors for people, and a larger family reuses them.
const colors = 8

pub fn shade(person: Person) -> Int { person.color % colors }

pub view Face(person: Person) {
  <avatar.Avatar name={person.name} class="face shade-{shade(person)}" aria-hidden="true"/>
}

// A toggle for each person. Those who are only `guessed` are outlined, and aren't ticked.
pub view PeoplePicker(chosen: List<PersonId>, guessed: List<PersonId>, on.toggle: PersonId) {
  <fieldset class="picker">
    <legend>"Who watched? " <span class="muted">"Tick everyone who was there."</span></legend>
    if household.family.people.is_empty() {
      <p class="muted">"Add some people under Family first."</p>
    }
    for person in household.family.people {
      <label class="seat shade-{shade(person)}" class.guessed={guessed.has(person.id)}>
        <input
          type="checkbox"
          aria-label={person.name}
          checked={chosen.has(person.id)}
          on.change={on.toggle(person.id)}
        />
        <Face person={person}/>
        <span class="name">{person.name}</span>
      </label>
    }
  </fieldset>
}

// The people who are ticked in a `PeopleField`.
pub type Ticks { ids: Set<PersonId> = Set() }

pub fn Ticks.new() -> Ticks { Ticks {} }

// They're in the family's order, and leave out anyone who has since been removed.
pub fn Ticks.people(self) -> List<PersonId> {
  household.family.people.map(it => it.id).filter(id => @ids.has(id))
}

fn Ticks.toggle(edit self, id: PersonId) {
  if not @ids.add(id) { _ = @ids.swap_remove(id) }
}

// A picker for a reply that has no guess on offer, and whose ticks go when its view does.
pub view PeopleField(edit ticks: Ticks) {
  <PeoplePicker chosen={@ticks.people()} guessed={[]} on.toggle={@ticks.toggle(value)}/>
}

// Who a viewing is down for. A guess always says that it is one.
pub view VerdictTag(verdict: Verdict) {
  <span
    class="verdict"
    class.guess={verdict is :guessed(_)}
    class.muted={verdict.watchers().is_empty()}
  >
    for person in household.family.people if verdict.watchers().has(person.id) {
      <span class="dot shade-{shade(person)}"></span>
    }
    {verdict_label(verdict, household.family)}
  </span>
}
