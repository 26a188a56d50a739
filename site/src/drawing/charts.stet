// Lays out the page's two drawings. In both, the days run from left to right.
import time { Date }
import ../grouping/shows { Show }
import ../rules/viewing { Viewing, dawn, day, hour, minute }
import ./strokes { Chart, Mark, Tick, extent }

const most_ticks = 7

data Days { first: Int, count: Int }

fn day_of(viewing: Viewing) -> Int { (viewing.local_start() - dawn).floor_div(day) }

fn days_of(viewings: [Viewing]) -> Days {
  days = viewings.map(day_of)
  first = days.min() else 0
  Days { first, count: (days.max() else 0) - first + 1 }
}

// The middle of that day.
fn Days.x(self, day_number: Int) -> Int { (2 * (day_number - @first) + 1) * extent / (2 * @count) }

// Marks the first of some months, or for less than two months, some days.
fn Days.ticks(self) -> List<Tick> {
  (from, to) = (Date.from_day_number(@first), Date.from_day_number(@first + @count - 1))
  if @count < 62 {
    return thinned(from.through(to)
      .map(it => Tick { label: "{month_name(it)} {it.day}", place: @x(it.day_number()) }))
  }

  months_apart = [1, 2, 3, 6].first_where(gap => @count <= most_ticks * 30 * gap) else 12
  months =
    from.year_month().through(to.year_month()).filter(it => (it.month - 1) % months_apart == 0)
  firsts = months.map(it => it.first_day()).filter(it => it >= from)
  thinned(firsts.map(it => Tick {
    label: "{month_name(it)} {it.year}",
    place: @x(it.day_number()),
  }))
}

fn month_name(date: Date) -> Str { time.month_names[date.month - 1][..3] }

fn thinned(ticks: [Tick]) -> List<Tick> {
  ticks.chunks(max(1, ticks.size.ceil_div(most_ticks))).map(chunk => chunk[0])
}

const hours_marked: List<(Text, Int)> = [("6 am", 6), ("noon", 12), ("6 pm", 18), ("midnight", 24)]

// Every viewing, as a mark from its start to its end, with the time of day running down.
pub fn calendar(viewings: [Viewing]) -> Chart {
  days = days_of(viewings)
  var marks = List<Mark>(), untimed_so_far = Map<Int, Int>()
  for at, viewing in viewings {
    var from = (viewing.local_start() - dawn).floor_mod(day)
    var length = max(viewing.end() - viewing.start, 30 * minute)
    if not viewing.has_time {
      // These have no place in the day, so they're piled up from the bottom.
      edit piled = untimed_so_far.get_or_insert(day_of(viewing), 0)
      piled += 2 * hour
      (from, length) = (max(0, day - piled), 100 * minute)
    }

    bottom = min(from + length, day) * extent / day
    marks.push(Mark { at, x: days.x(day_of(viewing)), top: from * extent / day, bottom })
  }

  hours = hours_marked.map(((label, clock)) => Tick {
    label,
    place: (clock * hour - dawn) * extent / day,
  })

  Chart {
    marks,
    across: days.ticks(),
    down: if viewings.any(it => it.has_time) { hours } else { [] },
  }
}

// A series' plays, with its episodes running up. Each viewer's way through it makes a staircase.
pub fn staircase(show: Show, viewings: [Viewing]) -> Chart {
  days = days_of(show.plays.map(play => viewings[play.at]))
  half_mark = extent / 32
  marks = show.plays.map(play => {
    y = height_of(play.step, show)
    Mark {
      at: play.at,
      x: days.x(day_of(viewings[play.at])),
      top: y - half_mark,
      bottom: y + half_mark,
    }
  })

  var seasons = List<Tick>()
  for step, episode in show.episodes {
    if step > 0 and show.episodes[step - 1].season == episode.season { continue }
    place = height_of(step, show)
    has_room = seasons.last().map(below => below.place - place >= extent / 7) else true
    if has_room { seasons.push(Tick { label: "S{episode.season}", place }) }
  }

  Chart { marks, across: days.ticks(), down: seasons }
}

fn height_of(step: Size, show: Show) -> Int {
  margin = extent / 10
  extent - margin - step * (extent - 2 * margin) / max(1, show.episodes.size - 1)
}
