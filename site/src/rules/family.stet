// The people in the family, what they call their screens, and what they've said about who watched
// each viewing.
import json { Json }
import unicode
import ./screens { ScreenNames }
import ./viewing { unknown_screen }

pub type PersonId = distinct Int
pub data Person { key id: PersonId, name: Text, color: Size }

// The people who watched together, or the one who watched alone.
pub type Audience = List<PersonId> where not it.is_empty()

// `unassigned` is an answer too: it means that nobody remembers, so the page stops asking.
pub type Answer = people(Audience) | guest | unassigned

pub fn Answer.watchers(self) -> List<PersonId> {
  claim if self is :people(named) { result == named } else { result.is_empty() }

  if self is :people(audience) { audience } else { [] }
}

pub type Family {
  pub readonly people: List<Person> = [],
  // Each answer is kept under its viewing's id.
  pub readonly answers: Map<Int, Answer> = Map(),
  pub readonly screen_names: ScreenNames = ScreenNames(),
  next_id: Int = 0,
}
  // No answer names someone who isn't in the family.
  // allow(slow-guard): the inner loops are over one family's people.
  claim every _, answer in @answers {
    every id in answer.watchers() { is_among(id, @people) }
  }
  // No two people have one id, and someone new can't inherit an old one.
  // allow(slow-guard): both loops are over one family's people.
  claim every at, person in @people {
    Int(person.id) < @next_id and every earlier in @people[..at] { earlier.id != person.id }
  }
  // Only `answer` can answer for a viewing, or add someone to an answer.
  claim every method except [answer] {
    every viewing_id, answer in @answers {
      (old @answers).get(viewing_id) is some(earlier)
        and (answer == earlier
          or (answer is :people(audience) and audience.all(id => earlier.watchers().has(id))))
    }
  }

pub Family is Json

pub fn is_among(id: PersonId, people: [Person]) -> Bool { people.any(person => person.id == id) }

pub fn Family.new() -> Family {
  claim result.people.is_empty() and result.answers.is_empty()

  Family {}
}

pub fn Family.person(self, id: PersonId) -> Person? { @people.first_where(it => it.id == id) }

pub fn Family.add_person(edit self, name: Str) {
  claim identical(@answers, old @answers)
  claim @people.size == old @people.size + 1 and @people.starts_with(old @people)

  // They have that name, and an id and a color of their own.
  claim @people.last() is some(added)
    and added.name == name
    and every other in old @people { other.id != added.id and other.color != added.color }

  var color = 0
  while @people.any(person => person.color == color) { color += 1 }
  @people.push(Person { id: PersonId(@next_id), name, color })
  @next_id += 1
}

pub fn Family.rename_person(edit self, id: PersonId, name: Str) {
  claim identical(@answers, old @answers)
  claim @people.size == old @people.size
  claim every at, person in old @people {
    @people[at] == if person.id == id { Person { ..person, name } } else { person }
  }

  at = @people.find_where(person => person.id == id) else return
  @people[at].name = name
}

// Returns false, and changes nothing, if the name is refused.
pub fn Family.name_screen(edit self, screen: Str, typed: Str) -> Bool {
  spec name = unicode.trim(typed)
  claim result == (screen != unknown_screen and not unicode.equals_no_case(name, unknown_screen))
  claim if name.is_empty() { not @screen_names.given.has(screen) }
  claim if result and not name.is_empty() { @screen_names.given.get(screen) == name }

  // Nothing else changes, and least of all an answer.
  claim @differs_only_in_names(old self)
  claim every other: Text {
    other == screen or @screen_names.given.get(other) == (old @screen_names).given.get(other)
  }

  @screen_names.give(screen, typed)
}

pub spec fn Family.differs_only_in_names(self, other: Family) -> Bool {
  identical(@people, other.people)
    and identical(@answers, other.answers)
    and @next_id == other.next_id
}

// What they watched alone is open again, and what they shared stays with the others.
pub fn Family.remove_person(edit self, id: PersonId) {
  claim not is_among(id, @people)
  claim @people == (old @people).filter(person => person.id != id)
  claim every viewing_id, answer in old @answers { @answers.get(viewing_id) == answer.without(id) }
  claim every viewing_id, _ in @answers { (old @answers).has(viewing_id) }

  var kept = Map<Int, Answer>()
  for viewing_id, answer in @answers {
    if answer.without(id) is some(rest) { kept[viewing_id] = rest }
  }

  @answers = kept
  @people.retain(person => person.id != id)
}

fn Answer.without(self, id: PersonId) -> Answer? {
  claim every other in @watchers() { other == id or (result?.watchers() else []).has(other) }
  claim if self is not :people(_) { result == self }
  claim if self is :people(_) and result is some(rest) {
    rest is :people(others) and every other in others { other != id and @watchers().has(other) }
  }

  :people(audience) = self else return self
  :people(try Audience.of(audience.filter(other => other != id)))
}

// Returns false, and changes nothing, if the answer names someone who isn't in the family.
pub fn Family.answer(edit self, viewing_ids: [Int], answer: Answer) -> Bool {
  claim @people == old @people
  claim result == answer.watchers().all(id => is_among(id, old @people))
  claim every id: Int {
    @answers.get(id) == if result and viewing_ids.has(id) { answer } else { (old @answers).get(id) }
  }

  if not answer.watchers().all(id => is_among(id, @people)) { return false }
  for id in viewing_ids { @answers[id] = answer }
  true
}

// Takes back these answers, so that the viewings are asked about again.
pub fn Family.forget(edit self, viewing_ids: [Int]) {
  claim @people == old @people
  claim every id: Int {
    @answers.get(id) == if viewing_ids.has(id) { none } else { (old @answers).get(id) }
  }

  for id in viewing_ids { @answers.swap_remove(id) }
}
