import ../rules/fixtures { ana, ben, film }
import ../rules/viewing { clash }
import ./suggestion { suggest }

type Party = ana | ben | both
type Standing = open | guessed(Party) | answered(Party) | guest
type Role = own | added | apart
type Slot = Int where 0 <= it <= 7
data Drawn { is_on_tv: Bool, slot: Slot, standing: Standing, role: Role }

table members(party: Party) -> Audience {
  :ana  => [ana]
  :ben  => [ben]
  :both => [ana, ben]
}

fn verdict_of(standing: Standing) -> Verdict {
  match standing {
    :open => :open
    :guessed(party) => :guessed(members(party))
    :answered(party) => :answered(:people(members(party)))
    :guest => :answered(:guest)
  }
}

fn with_role(role: Role, rows: [Drawn]) -> List<Size> {
  List.filled_by(rows.size, at => Size(at)).filter(at => rows[at].role == role)
}

test "a reply covers and holds back what a plain model does" (drawn: List<Drawn>, party: Party?) {
  reply = each(Reply.all)
  rows = drawn[..min(drawn.size, 7)].sorted_by(row => row.slot)

  // Neighbors overlap by three minutes, which is at once only on two screens.
  timeline =
    Timeline(rows.map(row => film(if row.is_on_tv { "TV" } else { "Phone" }, row.slot * 30, 33)))
  verdicts = rows.map(row => verdict_of(row.standing))
  (included, added) = (with_role(:own, rows), with_role(:added, rows))
  ticked: List<PersonId> = if party is some(named) { members(named) } else { [] }
  offer = suggest(included, verdicts, none)
  found = outcome_of(reply, ticked, included, offer, added, timeline, verdicts)

  var covered = included + added, people = List<PersonId>()
  if reply == :yes and party is none {
    guess = offer else {
      expect found is none
      return
    }

    people = guess.audience
    covered.retain(at => verdicts[at] == :guessed(guess.audience))
  } else if reply == :yes {
    people = ticked
  }

  var answered = List<Size>(), held_back = 0
  for at in covered {
    var is_held = false
    for other, viewing in timeline.viewings {
      if other == at or not clash(timeline.viewings[at], viewing) { continue }
      for id in people {
        if covered.has(other) { is_held = true }
        if rows[other].standing is :answered(theirs) and members(theirs).has(id) { is_held = true }
      }
    }

    if is_held and added.has(at) { held_back += 1 } else { answered.push(at) }
  }

  outcome = found else panic("the reply should mean something")
  expect outcome.answer.watchers() == people
  expect outcome.positions() == answered and outcome.added.held_back() == held_back
}

test "a viewing that's held back still holds back the next, and each has one reason" {
  timeline = Timeline([film("TV", 0, 60), film("Phone", 50, 60), film("TV", 100, 60)])
  verdicts: List<Verdict> = [:answered(:people([ana])), :open, :open]
  expect outcome_of(:yes, [ana], [], none, [1, 2], timeline, verdicts)?.added
    == Sifted { beside_answers: [1], beside_reply: [2] }
}
