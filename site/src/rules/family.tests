import ./fixtures { ana, ben, cy, family_of_three }

test "removing someone reopens what they watched alone, and leaves the rest to the others" {
  var family = family_of_three()
  expect family.answer([1], :people([ana]))
  expect family.answer([2], :people([ana, ben]))
  expect family.answer([3], :guest)
  family.remove_person(ana)
  expect family.answers.keys() == [2, 3]
  expect family.answers.values() == [:people([ben]), :guest]
  expect not family.answer([1], :people([ana]))
}

test "someone new takes a free color, but never an old id" {
  var family = family_of_three()
  family.remove_person(ben)
  family.add_person("Di")
  expect family.people.map(person => (person.id, person.color))
    == [(ana, 0), (cy, 2), (PersonId(3), 1)]
}

test "a saved family reads back, unless an answer names a stranger" {
  var family = family_of_three()
  expect family.answer([7], :people([cy]))
  saved = json.encode(family)
  expect json.try_decode<Family>(saved) == family
  expect json.try_decode<Family>(saved.replace("[2]", "[9]")) is none
}

test "a saved family can't have two people with one id, or an id that's still to be given out" {
  saved = json.encode(family_of_three())
  (sound, damaged) = each((`"id":1`, `"id":0`), (`"next_id":3`, `"next_id":2`))
  expect json.try_decode<Family>(saved) is not none
  expect json.try_decode<Family>(saved.replace(sound, damaged)) is none
}
