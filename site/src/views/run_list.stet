// The viewings that a question is about, any of which can be left out of the answer.
import ../asking
import ../household
import ./faces { VerdictTag }
import ./words { episode_label, when_label }

pub view RunList() {
  // A run can be hundreds of rows, which are drawn only when someone wants them.
  var is_open = false

  live included = Set.of(asking.included)
  live is_whole = asking.included.size == asking.asked.size

  <details on.toggle={@is_open = not @is_open}>
    <summary>"See each viewing, or answer for only some"</summary>
    <button class="small" on.click={asking.set_included(asking.asked, not @is_whole)}>
      if @is_whole { "Untick all" } else { "Tick all" }
    </button>
    <div class="viewings">
      for at in asking.asked if @is_open {
        viewing = household.timeline.viewings[at]
        <label>
          <input
            type="checkbox"
            aria-label="{episode_label(viewing)}, {when_label(viewing)}"
            checked={@included.has(at)}
            on.change={asking.set_included([at], checked)}
          />
          <span class="episode">{episode_label(viewing)}</span>
          <span class="muted">{when_label(viewing)}</span>
          <VerdictTag verdict={household.findings.verdicts[at]}/>
        </label>
      }
    </div>
  </details>
}
