// What a person's reply to a question means. This is the one place where a guess can become an
// answer.
import ../rules/family { Answer, Audience, PersonId }
import ../rules/holding { Sifted, is_held, sift }
import ../rules/timeline { Timeline }
import ../rules/verdicts { Verdict }
import ../rules/viewing { Viewing, clash }
import ./suggestion { Suggestion }

pub type Reply = yes | guest | forgotten

// An answer, and the positions of the viewings that it's for.
pub data Said { positions: List<Size>, answer: Answer }

// `included` are the question's viewings that are still ticked. It's none if there's nothing to say
// yes to.
pub fn understand(reply: Reply, ticked: [PersonId], included: [Size], offer: Suggestion?) -> Said? {
  // The guess counts only for a yes with nobody ticked, and then exactly as it was offered.
  claim if reply == :yes and ticked.is_empty() {
    result?.positions == offer?.positions and result?.answer.watchers() == offer?.audience
  } else {
    result is some(said) and said.positions == included and match reply {
      :yes => said.answer.watchers() == ticked
      :guest => said.answer == :guest
      :forgotten => said.answer == :unassigned
    }
  }

  match reply {
    :guest => Said { positions: included, answer: :guest }
    :forgotten => Said { positions: included, answer: :unassigned }
    :yes if Audience.of(ticked) is some(audience) => Said {
      positions: included,
      answer: :people(audience),
    }
    :yes => offer.map(it => Said { positions: it.positions, answer: :people(it.audience) })
  }
}

// What a reply does when other runs are added to it. The page counts from this beforehand, and
// then saves from it.
pub data Outcome { answer: Answer, own: List<Size>, added: Sifted }

// The viewings that get the answer.
pub fn Outcome.positions(self) -> List<Size> { @own + @added.free }

// Who is answered for a viewing once the reply is saved.
spec fn Outcome.watchers_after(self, at: Int, verdicts: [Verdict]) -> List<PersonId> {
  if @own.has(at) or @added.free.has(at) { return @answer.watchers() }
  if verdicts.get(at) is some(:answered(earlier)) { earlier.watchers() } else { [] }
}

// The harm itself, said without the rule: while an added viewing that gets the answer is on, none
// of its people is left answered for another screen.
spec fn Outcome.doubles_nobody(self, viewings: [Viewing], verdicts: [Verdict]) -> Bool {
  every here in @added.free {
    every there in 0..viewings.size {
      if viewings.get(here) is some(added)
          and is_meanwhile(added, viewings[there])
          and here != there {
        every id in @answer.watchers() { not @watchers_after(there, verdicts).has(id) }
      }
    }
  }
}

spec fn is_meanwhile(a: Viewing, b: Viewing) -> Bool {
  clash(a, b)
    or (a.screen != b.screen and any instant: Int { a.is_on_at(instant) and b.is_on_at(instant) })
}

// `added` are the listed viewings of the ticked runs. It's none if there's nothing to say yes to.
pub fn outcome_of(
  reply: Reply,
  ticked: [PersonId],
  included: [Size],
  offer: Suggestion?,
  added: [Size],
  timeline: Timeline,
  verdicts: [Verdict],
) -> Outcome? {
  require verdicts.size == timeline.viewings.size

  // Added runs change neither the answer nor what becomes of the question's own viewings.
  claim if understand(reply, ticked, included, offer) returns alone {
    result?.answer == alone?.answer and result?.own == alone?.positions
  }

  // An added viewing gets the answer if it's covered, unless it's held back. The guess covers only
  // those that have just that guess.
  claim if result is some(outcome) {
    spec people = outcome.answer.watchers()
    spec covered = if reply == :yes and ticked.is_empty() {
      added.filter(at => verdicts.get(at) is some(:guessed(audience)) and audience == people)
    } else {
      added
    }

    outcome.added.free.size + outcome.added.held_back() == covered.size and every at: Size {
      outcome.added.free.has(at)
        == (covered.has(at)
          and not is_held(at, people, outcome.own, covered, timeline.viewings, verdicts))
    }
  }

  claim if result is some(outcome) { outcome.doubles_nobody(timeline.viewings, verdicts) }

  said = try understand(reply, ticked, included, offer)
  people = said.answer.watchers()
  accepts_guess = reply == :yes and ticked.is_empty()
  covered = added.filter(
    at => not accepts_guess or (verdicts[at] is :guessed(audience) and audience == people)
  )
  Outcome {
    answer: said.answer,
    own: said.positions,
    added: sift(people, said.positions, covered, timeline, verdicts),
  }
}
