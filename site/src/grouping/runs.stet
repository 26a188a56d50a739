// Groups the viewings into runs, each of which is one question in the queue.
import ../rules/viewing { Viewing }
import ./groups { group_positions }
import ./shows { Habit, Play, Show, find_shows }
import ./tracks { Track, are_rivals, find_tracks }

// The plays that share a show, a track, a screen and a time of day. `id` is its position among the
// runs, and `show` and `track` are positions too. `rivals` are the tracks that were under way
// beside this one, at another point in the show.
pub data Run {
  key id: Size,
  show: Size,
  track: Size?,
  rivals: List<Size>,
  habit: Habit,
  plays: List<Play>,
}

pub fn Run.positions(self) -> List<Size> { @plays.map(play => play.at) }

// `run_of` has the id of each viewing's run.
pub data Grouping { shows: List<Show>, tracks: List<Track>, runs: List<Run>, run_of: List<Size> }

pub fn find_runs(viewings: [Viewing]) -> Grouping {
  shows = find_shows(viewings)
  var grouping = Grouping { shows, tracks: [], runs: [], run_of: List.filled(viewings.size, 0) }
  for index, show in shows {
    grouping.add_show(index, show.plays, find_tracks(show, viewings))
  }

  grouping
}

fn Grouping.add_show(edit self, show: Size, plays: [Play], tracks: [Track]) {
  first_track = @tracks.size
  var track_of = Map<Size, Size>()
  for track in tracks {
    for play in track.plays { track_of[play.at] = @tracks.size }
    @tracks.push(track)
  }

  for group in group_positions(plays.map(play => (track_of.get(play.at), play.habit))) {
    first = plays[group[0]]
    track = track_of.get(first.at)
    rivals = if track is some(own) { rivals_of(own, first_track, @tracks) } else { [] }
    run = Run {
      id: @runs.size,
      show,
      track,
      rivals,
      habit: first.habit,
      plays: group.map(i => plays[i]),
    }

    for play in run.plays { @run_of[play.at] = run.id }
    @runs.push(run)
  }
}

fn rivals_of(own: Size, first_of_show: Size, tracks: [Track]) -> List<Size> {
  var rivals = List<Size>()
  for other in first_of_show..tracks.size {
    if other != own and are_rivals(tracks[own], tracks[other]) { rivals.push(other) }
  }

  rivals
}

// Two plays, close together in time, which show that someone else was at another point.
pub data Fork { here: Play, elsewhere: Play }

pub fn Grouping.fork(self, run: Run, viewings: [Viewing]) -> Fork? {
  var forks = List<Fork>()
  for rival in run.rivals {
    theirs = @tracks[rival].plays
    for here in run.plays {
      next = theirs.partition_point(play => play.at < here.at)

      // A rival that hasn't begun yet, or has already finished, shows nothing.
      if next == 0 or next == theirs.size { continue }
      for elsewhere in theirs[next - 1..next + 1] {
        if elsewhere.step != here.step { forks.push(Fork { here, elsewhere }) }
      }
    }
  }

  forks.min_by(it => (viewings[it.here.at].start - viewings[it.elsewhere.at].start).abs())
}
