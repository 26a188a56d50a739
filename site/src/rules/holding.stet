// Nobody reads every viewing of a run that's added to a reply, so those that could put someone at
// two screens at once are held back.
import ./family { PersonId }
import ./timeline { Timeline }
import ./verdicts { Verdict }
import ./viewing { Viewing, clash }

// The added viewings, in three parts. `beside_answers` are at once with a viewing that's answered
// for one of the reply's people, and `beside_reply` only with another that the reply covers.
pub data Sifted {
  free: List<Size> = [],
  beside_answers: List<Size> = [],
  beside_reply: List<Size> = [],
}

pub fn Sifted.held_back(self) -> Int { @beside_answers.size + @beside_reply.size }

// The reply is for `people`, and covers both `own` and `added`. Guesses hold nothing back.
pub fn sift(
  people: [PersonId],
  own: [Size],
  added: [Size],
  timeline: Timeline,
  verdicts: [Verdict],
) -> Sifted {
  require verdicts.size == timeline.viewings.size
  spec viewings = timeline.viewings

  claim result.free.size + result.beside_answers.size + result.beside_reply.size == added.size
  claim every at: Size {
    result.free.has(at)
      == (added.has(at) and not is_held(at, people, own, added, viewings, verdicts))
  }

  claim every at: Size {
    result.beside_answers.has(at)
      == (added.has(at) and is_beside_answer(at, people, viewings, verdicts))
  }

  covered = Set.of(own + added)
  var sifted = Sifted {}
  for index, at in added {
    invariant every done: Size {
      sifted.free.has(done)
        == (added[..index].has(done) and not is_held(done, people, own, added, viewings, verdicts))
    }

    if is_answered_meanwhile(at, people, timeline, verdicts) {
      sifted.beside_answers.push(at)
    } else if not people.is_empty() and is_covered_meanwhile(at, covered, timeline) {
      sifted.beside_reply.push(at)
    } else {
      sifted.free.push(at)
    }
  }

  sifted
}

fn is_answered_meanwhile(
  at: Size,
  people: [PersonId],
  timeline: Timeline,
  verdicts: [Verdict],
) -> Bool {
  require verdicts.size == timeline.viewings.size
  claim result == is_beside_answer(at, people, timeline.viewings, verdicts)

  timeline.clashes[at].any(
    other => verdicts[other] is :answered(:people(named)) and named.any(id => people.has(id))
  )
}

fn is_covered_meanwhile(at: Size, covered: Set<Size>, timeline: Timeline) -> Bool {
  claim result == any other in 0..timeline.viewings.size {
    are_at_once(at, other, timeline.viewings) and covered.has(other)
  }

  timeline.clashes[at].any(other => covered.has(other))
}

pub spec fn is_held(
  at: Int,
  people: [PersonId],
  own: [Size],
  added: [Size],
  viewings: [Viewing],
  verdicts: [Verdict],
) -> Bool {
  is_beside_answer(at, people, viewings, verdicts)
    or (not people.is_empty() and any other in 0..viewings.size {
      are_at_once(at, other, viewings) and (own.has(other) or added.has(other))
    })
}

spec fn is_beside_answer(
  at: Int,
  people: [PersonId],
  viewings: [Viewing],
  verdicts: [Verdict],
) -> Bool {
  any other in 0..viewings.size {
    are_at_once(at, other, viewings)
      and verdicts.get(other) is some(:answered(:people(named)))
      and any id in named { people.has(id) }
  }
}

spec fn are_at_once(at: Int, other: Int, viewings: [Viewing]) -> Bool {
  at != other and viewings.get(at) is some(a) and viewings.get(other) is some(b) and clash(a, b)
}
