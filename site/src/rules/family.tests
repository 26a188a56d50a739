import ./fixtures { ana, ben, cy, family_of_three }

test "removing someone reopens what they watched alone, and leaves the rest to the others" {
  var family = family_of_three()
  expect family.answer([1], :people([ana]))
  expect family.answer([2], :people([ana, ben]))
  expect family.answer([3], :guest)
  family.remove_person(ana)
  expect family.answers.keys() == [2, 3]
  expect family.answers.values() == [:people([ben]), :guest]
  expect not family.answer([1], :people([ana]))
}

test "someone new takes a free color, but never an old id" {
  var family = family_of_three()
  family.remove_person(ben)
  family.add_person("Di")
  expect family.people.map(person => (person.id, person.color))
    == [(ana, 0), (cy, 2), (PersonId(3), 1)]
}

test "a saved family reads back, unless an answer names a stranger" {
  var family = family_of_three()
  expect family.answer([7], :people([cy]))
  saved = json.encode(family)
  expect json.try_decode<Family>(saved) == family
  expect json.try_decode<Family>(saved.replace("[2]", "[9]")) is none
}

test "a saved family can't have two people with one id, or an id that's still to be given out" {
  saved = json.encode(family_of_three())
  (sound, damaged) = each((`"id":1`, `"id":0`), (`"next_id":3`, `"next_id":2`))
  expect json.try_decode<Family>(saved) is not none
  expect json.try_decode<Family>(saved.replace(sound, damaged)) is none
}

test "a family that was saved before screens had names still opens, and keeps those it's given" {
  saved = `{"people":[{"id":0,"name":"Ana","color":0}],"answers":[[7,{"people":[0]}]],"next_id":1}`
  var family = json.try_decode<Family>(saved) else panic("it can't be read")
  expect family.screen_names == ScreenNames() and family.name_screen("Roku 3", "Bedroom")
  read_back = json.try_decode<Family>(json.encode(family)) else panic("it can't be read back")
  expect read_back.screen_names.name_of("Roku 3") == "Bedroom"
  expect read_back.answers.get(7) == :people([ana])
}
