// What a person's reply to a question means. This is the one place where a guess can become an
// answer.
import ../rules/family { Answer, Audience, PersonId }
import ../rules/holding { Sifted, sift }
import ../rules/timeline { Timeline }
import ../rules/verdicts { Verdict }
import ./suggestion { Suggestion }

pub type Reply = yes | guest | forgotten

// An answer, and the positions of the viewings that it's for.
pub data Said { positions: List<Size>, answer: Answer }

// `included` are the question's viewings that are still ticked. It's none if there's nothing to say
// yes to.
pub fn understand(reply: Reply, ticked: [PersonId], included: [Size], offer: Suggestion?) -> Said? {
  // The guess counts only for a yes with nobody ticked, and then exactly as it was offered.
  claim if reply == :yes and ticked.is_empty() {
    result?.positions == offer?.positions and result?.answer.watchers() == offer?.audience
  } else {
    result is some(said) and said.positions == included and match reply {
      :yes => said.answer.watchers() == ticked
      :guest => said.answer == :guest
      :forgotten => said.answer == :unassigned
    }
  }

  match reply {
    :guest => Said { positions: included, answer: :guest }
    :forgotten => Said { positions: included, answer: :unassigned }
    :yes if Audience.of(ticked) is some(audience) => Said {
      positions: included,
      answer: :people(audience),
    }
    :yes => offer.map(it => Said { positions: it.positions, answer: :people(it.audience) })
  }
}

// What a reply does when other runs are added to it. The page counts from this beforehand, and
// then saves from it.
pub data Outcome { answer: Answer, own: List<Size>, added: Sifted }

// The viewings that get the answer.
pub fn Outcome.positions(self) -> List<Size> { @own + @added.free }

// `added` are the listed viewings of the ticked runs. It's none if there's nothing to say yes to.
pub fn outcome_of(
  reply: Reply,
  ticked: [PersonId],
  included: [Size],
  offer: Suggestion?,
  added: [Size],
  timeline: Timeline,
  verdicts: [Verdict],
) -> Outcome? {
  require verdicts.size == timeline.viewings.size

  said = try understand(reply, ticked, included, offer)
  people = said.answer.watchers()
  accepts_guess = reply == :yes and ticked.is_empty()
  covered = added.filter(
    at => not accepts_guess or (verdicts[at] is :guessed(audience) and audience == people)
  )
  Outcome {
    answer: said.answer,
    own: said.positions,
    added: sift(people, said.positions, covered, timeline, verdicts),
  }
}
