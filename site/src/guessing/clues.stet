// What the answers so far say about who watched a run. Only answers count as evidence, so one wrong
// guess can't breed more.
import ../grouping/runs { Grouping, Run }
import ../grouping/shows { Habit }
import ../rules/family { Audience, PersonId }
import ../rules/timeline { Timeline }
import ../rules/verdicts { Verdict, is_busy }
import ../rules/viewing { unknown_screen }

// What some answered viewings have in common with a run, and how much that's worth.
pub table Link | weight: F64 {
  chain        | 5.0
  habit        | 3.0
  screen       | 1.0
  show         | 0.7
}

// Of `total` answered viewings with this link to the run, `count` were the audience's.
pub data Clue { link: Link, count: Int, total: Int }

// Guests' viewings count toward the total, since they make everyone else less likely.
data Votes { by_audience: Map<Audience, Int> = Map(), total: Int = 0 }

fn Votes.add(edit self, verdict: Verdict) {
  if verdict is :answered(:people(audience)) {
    @by_audience.get_or_insert(audience.sorted_by(id => Int(id)), 0) += 1
  }

  if verdict is :answered(:people(_) | :guest) { @total += 1 }
}

type Topic = chain(Size) | habit(Habit) | screen(Text) | show(Size)

pub type Evidence {
  votes: Map<Topic, Votes>,
  // Every person, and every group that has been said to watch together.
  pub readonly audiences: List<Audience>,
}

pub fn Evidence.new(grouping: Grouping, answers: [Verdict], people: [PersonId]) -> Evidence {
  var votes = Map<Topic, Votes>(), everything = Votes {}
  for id in people { everything.by_audience[[id]] = 0 }
  for run in grouping.runs {
    for play in run.plays { everything.add(answers[play.at]) }
    for link in Link.all {
      edit on_topic = votes.get_or_insert(topic(link, run) else continue, Votes {})
      for play in run.plays { on_topic.add(answers[play.at]) }
    }
  }

  Evidence { votes, audiences: everything.by_audience.keys() }
}

fn topic(link: Link, run: Run) -> Topic? {
  // A history with no screens or times has one habit for everybody, which is no clue at all.
  match link {
    :chain => :chain(try run.chain)
    :habit => if run.habit.part == :unknown { none } else { :habit(run.habit) }
    :screen => if run.habit.screen == unknown_screen { none } else { :screen(run.habit.screen) }
    :show => :show(run.show)
  }
}

// The clues that point to this audience, the strongest kind first.
pub fn Evidence.clues(self, run: Run, audience: Audience) -> List<Clue> {
  Link.all.filter_map(link => {
    votes = try @votes.get(try topic(link, run))
    count = try votes.by_audience.get(audience)

    // A screen says something only if it's nearly all one party's. The family's TV changes hands
    // through the day, which is the habit's business.
    if link == :screen and count * 5 < votes.total * 4 { return none }
    Clue { link, count, total: votes.total }
  })
}

// Whether most of a rival chain is known to be this person's, which puts them at another point.
pub fn Evidence.is_at_another_point(self, run: Run, id: PersonId) -> Bool {
  run.rivals.any(rival => {
    votes = @votes.get(:chain(rival)) else return false
    var theirs = 0
    for audience, count in votes.by_audience {
      if audience.has(id) { theirs += count }
    }

    theirs * 2 > votes.total
  })
}

// Those of these viewings during which the person is known to have been at another screen.
pub fn alibis(
  id: PersonId,
  positions: [Size],
  timeline: Timeline,
  answers: [Verdict],
) -> List<Size> {
  positions.filter(at => is_busy(id, at, timeline, answers))
}
