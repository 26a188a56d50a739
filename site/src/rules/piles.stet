// Where each viewing ends up: in the histories of its people, with the guests, or unassigned.
import ./family { PersonId }
import ./verdicts { Verdict }

pub type Pile = person(PersonId) | guests | unassigned

// A viewing with neither an answer nor a guess waits in the unassigned pile.
pub fn is_in(verdict: Verdict, pile: Pile) -> Bool {
  match pile {
    :person(id) => verdict.watchers().has(id)
    :guests => verdict == :answered(:guest)
    :unassigned => verdict is :open | :answered(:unassigned)
  }
}

// A viewing is with one or more people, or with the guests, or unassigned, and only one of those.
pub proof fn nothing_is_lost(verdict: Verdict) {
  spec is_with_people = any id in verdict.watchers() { is_in(verdict, :person(id)) }
  claim [is_with_people, is_in(verdict, :guests), is_in(verdict, :unassigned)].count(it => it) == 1
}

// The positions of a pile's viewings, oldest first.
pub fn viewings_in(pile: Pile, verdicts: [Verdict]) -> List<Size> {
  claim every at in 0..verdicts.size { result.has(at) == is_in(verdicts[at], pile) }
  claim every at in result { at < verdicts.size }
  claim every i in 1..result.size { result[i - 1] < result[i] }

  var found = List<Size>()
  for at, verdict in verdicts {
    if is_in(verdict, pile) { found.push(at) }
  }

  found
}

// How far the sorting has got. `set_aside` counts the viewings that nobody remembers.
pub data Tally { answered: Int, guessed: Int, set_aside: Int, open: Int }

pub fn tally(verdicts: [Verdict]) -> Tally {
  claim result.answered + result.guessed + result.set_aside + result.open == verdicts.size

  Tally {
    answered: verdicts.count(verdict => verdict is :answered(:people(_) | :guest)),
    guessed: verdicts.count(verdict => verdict is :guessed(_)),
    set_aside: verdicts.count(verdict => verdict is :answered(:unassigned)),
    open: verdicts.count(verdict => verdict is :open),
  }
}
