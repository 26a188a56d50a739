// Groups the viewings into runs, each of which is one question in the queue.
import ../rules/screens { ScreenNames }
import ../rules/viewing { Viewing }
import ./chains { Chain, are_rivals, find_chains }
import ./groups { group_positions }
import ./shows { Habit, Play, Show, are_in_order, find_shows, has_play }

// The plays that share a show, a chain, a screen's name and a time of day. `id` is its position
// among the runs, and `show` and `chain` are positions too. `rivals` are the chains that were under
// way beside this one, at another point in the show.
pub data Run {
  key id: Size,
  show: Size,
  chain: Size?,
  rivals: List<Size>,
  habit: Habit,
  plays: List<Play>,
}

pub fn Run.positions(self) -> List<Size> { @plays.map(play => play.at) }

// `run_of` has the id of each viewing's run.
pub data Grouping { shows: List<Show>, chains: List<Chain>, runs: List<Run>, run_of: List<Size> }

// It lists at least one viewing, and none twice, and they all have its habit.
spec fn Run.is_sound(self) -> Bool {
  not @plays.is_empty() and are_in_order(@plays) and every play in @plays { play.habit == @habit }
}

// A viewing is listed only by the run that `run_of` gives for it, and so never by two.
pub spec fn Grouping.is_consistent(self) -> Bool {
  every id, run in @runs {
    run.id == id
      and run.is_sound()
      and every play in run.plays { play.at < @run_of.size and @run_of[play.at] == id }
  }
}

pub spec fn Grouping.has_run_for(self, at: Int) -> Bool {
  any run in @runs { has_play(run.plays, at) }
}

pub fn find_runs(viewings: [Viewing], names: ScreenNames = ScreenNames()) -> Grouping {
  // Every viewing is in exactly one run.
  claim result.run_of.size == viewings.size
  claim result.is_consistent()
  claim every at in 0..viewings.size {
    result.run_of[at] < result.runs.size and has_play(result.runs[result.run_of[at]].plays, at)
  }

  // A run keeps to one show, and to screens that go by one name.
  claim result.shows == find_shows(viewings, names: names)
  claim every run in result.runs {
    run.show < result.shows.size and every play in run.plays {
      result.shows[run.show].plays.has(play)
        and names.name_of(viewings[play.at].screen) == run.habit.screen
    }
  }

  shows = find_shows(viewings, names: names)
  var grouping = Grouping { shows, chains: [], runs: [], run_of: List.filled(viewings.size, 0) }
  for index, show in shows {
    invariant every run in grouping.runs {
      run.show < index and every play in run.plays { shows[run.show].plays.has(play) }
    }

    invariant every done in 0..index {
      every play in shows[done].plays { grouping.has_run_for(play.at) }
    }

    // No viewing is in two shows, so those of the shows to come aren't in a run yet.
    invariant every left in index..shows.size {
      every play in shows[left].plays { not grouping.has_run_for(play.at) }
    }

    grouping.add_show(index, show.plays, find_chains(show, viewings))
  }

  grouping
}

fn Grouping.add_show(edit self, show: Size, plays: [Play], chains: [Chain]) {
  proved require @is_consistent() and are_in_order(plays)
  proved require every play in plays { play.at < @run_of.size and not @has_run_for(play.at) }
  claim @run_of.size == old @run_of.size and @is_consistent()
  claim every at: Int {
    @has_run_for(at) == (old @has_run_for(at) or has_play(plays, at))
  }

  claim @shows == old @shows
  claim every run in @runs {
    (old @runs).has(run) or (run.show == show and every play in run.plays { plays.has(play) })
  }

  first_chain = @chains.size
  var chain_of = Map<Size, Size>()
  for chain in chains {
    for play in chain.plays { chain_of[play.at] = @chains.size }
    @chains.push(chain)
  }

  groups = group_positions(plays.map(play => (chain_of.get(play.at), play.habit)))
  for index, group in groups {
    invariant @run_of.size == old @run_of.size and @is_consistent()
    invariant every run in @runs {
      (old @runs).has(run) or (run.show == show and every play in run.plays { plays.has(play) })
    }

    invariant every at: Int {
      if @has_run_for(at) { old @has_run_for(at) or has_play(plays, at) }
    }

    invariant every done in 0..index {
      every i in groups[done] { @has_run_for(plays[i].at) }
    }

    invariant every left in index..groups.size {
      every i in groups[left] { not @has_run_for(plays[i].at) }
    }

    first = plays[group[0]]
    chain = chain_of.get(first.at)
    rivals = if chain is some(own) { rivals_of(own, first_chain, @chains) } else { [] }
    @add_run(Run {
      id: @runs.size,
      show,
      chain,
      rivals,
      habit: first.habit,
      plays: group.map(i => plays[i]),
    })
  }
}

fn Grouping.add_run(edit self, take run: Run) {
  proved require @is_consistent() and run.id == @runs.size and run.is_sound()
  proved require every play in run.plays { play.at < @run_of.size and not @has_run_for(play.at) }
  claim @run_of.size == old @run_of.size and @is_consistent()
  claim @shows == old @shows and @runs == old @runs + [run]
  claim every at: Int {
    @has_run_for(at) == (old @has_run_for(at) or has_play(run.plays, at))
  }

  for play in run.plays {
    invariant @run_of.size == old @run_of.size and @is_consistent()

    @run_of[play.at] = run.id
  }

  @runs.push(run)
}

fn rivals_of(own: Size, first_of_show: Size, chains: [Chain]) -> List<Size> {
  var rivals = List<Size>()
  for other in first_of_show..chains.size {
    if other != own and are_rivals(chains[own], chains[other]) { rivals.push(other) }
  }

  rivals
}

// Two plays, close together in time, which show that someone else was at another point.
pub data Fork { here: Play, elsewhere: Play }

pub fn Grouping.fork(self, run: Run, viewings: [Viewing]) -> Fork? {
  var forks = List<Fork>()
  for rival in run.rivals {
    theirs = @chains[rival].plays
    for here in run.plays {
      next = theirs.partition_point(play => play.at < here.at)

      // A rival that hasn't begun yet, or has already finished, shows nothing.
      if next == 0 or next == theirs.size { continue }
      for elsewhere in theirs[next - 1..next + 1] {
        if elsewhere.step != here.step { forks.push(Fork { here, elsewhere }) }
      }
    }
  }

  forks.min_by(it => (viewings[it.here.at].start - viewings[it.elsewhere.at].start).abs())
}
