// Turns thousands of upright marks into a few paths, one for each color.
import ../rules/family { PersonId }
import ../rules/verdicts { Verdict }

// Both drawings are this many units wide and high, and are stretched to fit.
pub const extent = 2000

// The viewing at position `at` is drawn from `top` down to `bottom`.
pub data Mark { at: Size, x: Int, top: Int, bottom: Int }

pub data Tick { key label: Text, place: Int }

pub data Chart { marks: List<Mark>, across: List<Tick>, down: List<Tick> }

pub type Ink = open | set_aside | guest | guessed(PersonId) | answered(PersonId) | asked

pub data Stroke { key ink: Ink, path: Text }

// A viewing that was shared is striped, with a part for each person.
pub fn strokes(marks: [Mark], verdicts: [Verdict], asked: Set<Size>) -> List<Stroke> {
  var paths = Map<Ink, Text>()
  for mark in marks {
    inks: List<Ink> = if asked.has(mark.at) { [:asked] } else { inks_of(verdicts[mark.at]) }
    height = mark.bottom - mark.top
    for i, ink in inks {
      (from, to) = (mark.top + height * i / inks.size, mark.top + height * (i + 1) / inks.size)
      paths.get_or_insert(ink, "").add("M{mark.x} {from}V{to}")
    }
  }

  paths.map((ink, path) => Stroke { ink, path }).sorted_by(stroke => layer(stroke.ink))
}

fn inks_of(verdict: Verdict) -> List<Ink> {
  match verdict {
    :open => [:open]
    :answered(:unassigned) => [:set_aside]
    :answered(:guest) => [:guest]
    :answered(:people(audience)) => audience.map(id => Ink.answered(id))
    :guessed(audience) => audience.map(id => Ink.guessed(id))
  }
}

// Where marks overlap, the one that says more is on top.
table layer(ink: Ink) -> Int {
  :open or :set_aside    => 0
  :guessed(_)            => 1
  :guest or :answered(_) => 2
  :asked                 => 3
}
