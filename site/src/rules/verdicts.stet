// Decides what the page says about each viewing. The guesser only proposes, and this file has the
// last word, so the page's promises hold however wrong a proposal is.
import ./family { Answer, Audience, Family, PersonId, is_among }
import ./timeline { Timeline }
import ./viewing { Viewing, clash }

pub type Verdict = answered(Answer) | guessed(Audience) | open

// A suggestion for the viewing at this position in the timeline.
pub data Proposal { at: Size, audience: Audience }

pub fn Verdict.watchers(self) -> List<PersonId> {
  claim if self is :answered(:people(named)) | :guessed(named) { result == named }
  claim if self is :answered(:guest | :unassigned) | :open { result.is_empty() }

  match self {
    :answered(answer) => answer.watchers()
    :guessed(audience) => audience
    :open => []
  }
}

pub fn Verdict.answer(self) -> Answer? {
  claim if self is :answered(given) { result == given } else { result is none }

  if self is :answered(answer) { answer } else { none }
}

// Whether this person is down for another viewing that played at the same time as this one.
spec fn is_elsewhere(id: PersonId, at: Int, viewings: [Viewing], verdicts: [Verdict]) -> Bool {
  any other in 0..viewings.size {
    other != at and clash(viewings[at], viewings[other]) and verdicts[other].watchers().has(id)
  }
}

// Every answer stands, and nothing else is passed off as one.
pub spec fn answers_stand(verdicts: [Verdict], viewings: [Viewing], family: Family) -> Bool {
  verdicts.size == viewings.size
    and every at, verdict in verdicts { verdict.answer() == family.answers.get(viewings[at].id) }
}

// Nobody is guessed to have watched two screens at once.
pub spec fn no_guess_clashes(verdicts: [Verdict], viewings: [Viewing]) -> Bool {
  require verdicts.size == viewings.size

  every at, verdict in verdicts {
    if verdict is :guessed(audience) {
      every id in audience { not is_elsewhere(id, at, viewings, verdicts) }
    }
  }
}

// The harm itself, said without `clash`: there's no second in which someone is guessed at one
// screen while they're down for another.
pub spec fn nobody_is_guessed_twice(verdicts: [Verdict], viewings: [Viewing]) -> Bool {
  require verdicts.size == viewings.size

  every here in 0..viewings.size {
    every there in 0..viewings.size {
      if verdicts[here] is :guessed(audience) and viewings[here].screen != viewings[there].screen {
        every instant: Int {
          if viewings[here].is_on_at(instant) and viewings[there].is_on_at(instant) {
            every id in audience { not verdicts[there].watchers().has(id) }
          }
        }
      }
    }
  }
}

// The same harm, whatever the screens are called: one viewing starts while another is known to have
// more than five minutes left, and may itself last longer than that. Nobody is in both by a guess.
pub spec fn nobody_is_guessed_midway(verdicts: [Verdict], viewings: [Viewing]) -> Bool {
  require verdicts.size == viewings.size

  every first in 0..viewings.size {
    every second in 0..viewings.size {
      if first != second
          and starts_midway(viewings[second], viewings[first])
          and (verdicts[first] is :guessed(_) or verdicts[second] is :guessed(_)) {
        every id in verdicts[first].watchers() { not verdicts[second].watchers().has(id) }
      }
    }
  }
}

spec fn starts_midway(later: Viewing, earlier: Viewing) -> Bool {
  later.has_time
    and later.seconds is not some(1..=300)
    and earlier.seconds is not none
    and earlier.is_on_at(later.start)
    and earlier.is_on_at(later.start + 300)
}

pub spec fn names_no_stranger(verdicts: [Verdict], family: Family) -> Bool {
  every verdict in verdicts {
    every id in verdict.watchers() { is_among(id, family.people) }
  }
}

// Gives each viewing its answer, and then fills in guesses. Earlier proposals win a clash.
pub fn settle(timeline: Timeline, family: Family, proposals: [Proposal]) -> List<Verdict> {
  spec viewings = timeline.viewings
  claim result.size == viewings.size
  claim answers_stand(result, viewings, family)
  claim no_guess_clashes(result, viewings)
  claim nobody_is_guessed_twice(result, viewings)
  claim nobody_is_guessed_midway(result, viewings)
  claim names_no_stranger(result, family)

  // A proposal goes unused only if everyone that it names was watching something else.
  claim every proposal in proposals {
    if result.get(proposal.at) == Verdict.open {
      every id in proposal.audience {
        not is_among(id, family.people) or is_elsewhere(id, proposal.at, viewings, result)
      }
    }
  }

  var verdicts = answered_only(timeline, family)
  for proposal in proposals {
    at = proposal.at
    if verdicts.get(at) != Verdict.open { continue }
    free = proposal.audience.filter(
      id => is_among(id, family.people) and not is_busy(id, at, timeline, verdicts)
    )
    if Audience.of(free) is some(audience) { verdicts[at] = :guessed(audience) }
  }

  verdicts
}

// What the answers say, before any guess is made.
pub fn answered_only(timeline: Timeline, family: Family) -> List<Verdict> {
  claim answers_stand(result, timeline.viewings, family)
  claim every verdict in result { verdict is not :guessed(_) }

  timeline.viewings.map(viewing => if family.answers.get(viewing.id) is some(answer) {
    Verdict.answered(answer)
  } else {
    :open
  })
}

pub fn is_busy(id: PersonId, at: Size, timeline: Timeline, verdicts: [Verdict]) -> Bool {
  require at < verdicts.size and verdicts.size == timeline.viewings.size
  claim result == is_elsewhere(id, at, timeline.viewings, verdicts)

  timeline.clashes[at].any(other => verdicts[other].watchers().has(id))
}
