import ./fixtures { ana, ben, family_of_three, film, timeline_of }

fn two_at_once() -> Timeline { timeline_of([film("TV", 0, 60), film("Phone", 30, 60)]) }

test "of two guesses that clash, the earlier proposal is kept" {
  proposals = [Proposal { at: 1, audience: [ana] }, Proposal { at: 0, audience: [ana] }]
  expect settle(two_at_once(), family_of_three(), proposals) == [:open, :guessed([ana])]
}

test "a guess leaves out whoever is answered for another screen, and keeps the rest" {
  var family = family_of_three()
  expect family.answer([1], :people([ana]))
  verdicts = settle(two_at_once(), family, [Proposal { at: 0, audience: [ana, ben] }])
  expect verdicts == [:guessed([ben]), :answered(:people([ana]))]
}

test "no kind of answer gives way to a guess" {
  answer = each(Answer.guest, Answer.unassigned, Answer.people([ben]))
  var family = family_of_three()
  expect family.answer([0], answer)
  expect settle(two_at_once(), family, [Proposal { at: 0, audience: [ana] }])
    == [:answered(answer), :open]
}

test "people may say that they had two screens on" {
  var family = family_of_three()
  expect family.answer([0, 1], :people([ana]))
  expect settle(two_at_once(), family, []).all(verdict => verdict == :answered(:people([ana])))
}
