// What a person's reply to a question means. This is the one place where a guess can become an
// answer.
import ../rules/family { Answer, Audience, PersonId }
import ./suggestion { Suggestion }

pub type Reply = yes | guest | forgotten

// An answer, and the positions of the viewings that it's for.
pub data Said { positions: List<Size>, answer: Answer }

// `included` are the question's viewings that are still ticked. It's none if there's nothing to say
// yes to.
pub fn understand(reply: Reply, ticked: [PersonId], included: [Size], offer: Suggestion?) -> Said? {
  // The guess counts only for a yes with nobody ticked, and then exactly as it was offered.
  claim if reply == :yes and ticked.is_empty() {
    result?.positions == offer?.positions and result?.answer.watchers() == offer?.audience
  } else {
    result is some(said) and said.positions == included and match reply {
      :yes => said.answer.watchers() == ticked
      :guest => said.answer == :guest
      :forgotten => said.answer == :unassigned
    }
  }

  match reply {
    :guest => Said { positions: included, answer: :guest }
    :forgotten => Said { positions: included, answer: :unassigned }
    :yes if Audience.of(ticked) is some(audience) => Said {
      positions: included,
      answer: :people(audience),
    }
    :yes => offer.map(it => Said { positions: it.positions, answer: :people(it.audience) })
  }
}
