// The queue: one question, and beside it those that come next.
import ../asking
import ../household
import ../sample/cast { Member }
import ./forecast { ReceiptNote }
import ./overview { Overview }
import ./question { Question, go_to_card }
import ./words { counted, habit_label }

const most_upcoming_shown = 5

pub view QueueScreen(on.finish) {
  <div class="queue">
    <Overview/>
    if asking.run is some(run) {
      <Question run={run}/>
    } else {
      <section class="panel finished">
        <h2>"That's a wrap."</h2>
        <p class="muted">"Every run has an answer, so nothing is left to guess."</p>
        <button class="primary" on.click={on.finish()}>"See the profiles"</button>
      </section>
    }
    <aside>
      <ReceiptNote receipt={asking.receipt}/>
      if household.history.is_sample { <Cast/> }
      <Upcoming/>
    </aside>
  </div>
}

view Upcoming() {
  live waiting = asking.questions.filter(question => question.run != asking.run?.id)

  if not @waiting.is_empty() {
    <section class="panel">
      <h3>"{counted(@waiting.size, "more run", "more runs")} to ask about"</h3>
      <ul class="upcoming">
        for question in @waiting[..min(@waiting.size, most_upcoming_shown)] {
          run = household.grouping.runs[question.run]
          <li>
            <button
              class="plain"
              on.click={
                asking.open(run.id)
                go_to_card()
              }
            >
              <span>
                <strong>{household.grouping.shows[run.show].name}</strong> " "
                <small>{habit_label(run.habit)}</small>
              </span>
              " " <span class="number">{question.size}</span>
            </button>
          </li>
        }
      </ul>
    </section>
  }
}

// Nobody knows the made-up family, so this tells them enough to answer for it.
view Cast() {
  <section class="panel cast">
    <h3>"Meet the made-up family"</h3>
    for member in Member.all {
      <p class="shade-{Int(member)}"><strong>{member.label}</strong> " {member.habits}."</p>
    }
    <button class="small" on.click={household.leave_sample()}>
      "Leave them, and paste your own"
    </button>
  </section>
}
