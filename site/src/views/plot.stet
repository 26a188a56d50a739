// Draws a chart of viewings in the colors of those who watched them.
import ../drawing/strokes { Chart, Ink, extent, strokes }
import ../rules/family { Family }
import ../rules/verdicts { Verdict }
import ./faces { shade }

// The viewings in `asked` are lit up. The caller's class sets the height and `--mark-width`.
pub view Plot(
  chart: Chart,
  verdicts: List<Verdict>,
  family: Family,
  label: Str,
  asked: List<Size> = [],
  ...div,
) {
  live drawn = strokes(chart.marks, verdicts, Set.of(asked))

  <div class="plot" role="img" aria-label={label} ...>
    for tick in chart.down {
      <span class="down" style.top="{percent(tick.place)}%">{tick.label}</span>
    }
    for tick in chart.across if tick.place < extent * 19 / 20 {
      <span class="across" style.left="{percent(tick.place)}%">{tick.label}</span>
    }
    <svg viewBox="0 0 {extent} {extent}" preserveAspectRatio="none">
      for stroke in @drawn {
        <path class="ink-{kind(stroke.ink)} shade-{shade_of(stroke.ink, family)}" d={stroke.path}/>
      }
    </svg>
  </div>
}

fn percent(place: Int) -> F64 { 100.0 * F64(place) / F64(extent) }

table kind(ink: Ink) -> Literal {
  :open        => "open"
  :set_aside   => "set-aside"
  :guest       => "guest"
  :guessed(_)  => "guessed"
  :answered(_) => "answered"
  :asked       => "asked"
}

fn shade_of(ink: Ink, family: Family) -> Int {
  match ink {
    :guessed(id) | :answered(id) => family.person(id).map(shade) else 0
    else => 0
  }
}
