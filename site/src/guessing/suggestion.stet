// The guess that a question offers for a quick yes.
import ../rules/family { Audience }
import ../rules/verdicts { Verdict }
import ./guesses { Guess }

// `positions` leaves out the viewings for which the guess was held back, because someone in it was
// at another screen. `basis` is none if the clues were for a larger group than `settle` allowed.
pub data Suggestion { audience: Audience, positions: List<Size>, basis: Guess? }

pub fn suggest(asked: [Size], verdicts: [Verdict], guess: Guess?) -> Suggestion? {
  require asked.all(at => at < verdicts.size)

  // Saying yes confirms nothing but guesses that were settled, and exactly as they were.
  claim if result is some(offer) {
    every at in offer.positions { asked.has(at) and verdicts[at] == :guessed(offer.audience) }
  }

  guessed = asked.filter_map(at => if verdicts[at] is :guessed(audience) { audience } else { none })
  audience = try guessed.max_by(it => it.size)
  Suggestion {
    audience,
    positions: asked.filter(at => verdicts[at] is :guessed(theirs) and theirs == audience),
    basis: if guess?.audience == audience { guess } else { none },
  }
}
