// Who some viewings are down for, on a card or in a table.
import ../grouping/groups { group_positions }
import ../household
import ../rules/verdicts { Verdict }
import ./faces { VerdictTag }

// Each different verdict among these viewings, with how many have it, the most common first.
pub fn shares(positions: [Size]) -> List<(Verdict, Int)> {
  verdicts = positions.map(at => household.findings.verdicts[at])
  group_positions(verdicts)
    .map(group => (verdicts[group[0]], group.size))
    .sorted_by(share => -share.1)
}

pub view Shares(positions: List<Size>) {
  live parts = shares(positions)

  <span class="shares">
    for (verdict, count) in @parts key verdict {
      <span>
        <VerdictTag verdict={verdict}/> if @parts.size > 1 { " × {count} " }
      </span>
    }
  </span>
}
