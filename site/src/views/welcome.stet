// The first screen, before there's a history.
import icons { Icon }
import ../drawing/charts
import ../household
import ../rules/verdicts { Verdict }
import ../sample/sample
import ./paste_form { PasteForm }
import ./plot { Plot }

pub view Welcome() {
  <main class="welcome">
    <section class="pitch">
      <h1>"Who watched " <em>"this?"</em></h1>
      <p class="lead">
        "One profile, one family, years of television. Answer a few questions, and everyone "
        "leaves with a history of their own and knows which episode is next."
      </p>
      <ol class="steps">
        <li>
          <strong>"Paste the history."</strong>
          " It's grouped into runs by series, screen and time of day."
        </li>
        <li>
          <strong>"Say who watched each run."</strong> " One answer can settle a hundred episodes."
        </li>
        <li>
          <strong>"Stop when you like."</strong>
          " The rest is guessed where it can be, and marked as a guess."
        </li>
      </ol>
      <button on.click={household.load_sample()}>
        <Icon name={icons.sofa}/>"Try it with a made-up family"
      </button>
    </section>
    <section class="panel stack">
      <PasteForm/>
      <details>
        <summary>"Where do I get a history?"</summary>
        <p>
          "From Netflix, ask for a copy of your personal information, and open ViewingActivity.csv. "
          "The shorter download from a profile's viewing activity works too, but has no screens or times."
        </p>
        <p>
          "Any table with a date and a title will do. It can also have columns named Time, Screen, "
          "Minutes, Season and Episode."
        </p>
      </details>
      <p class="muted privacy">
        <Icon name={icons.lock}/>"Your history never leaves this browser."
      </p>
    </section>
    <Teaser/>
  </main>
}

// The made-up family's calendar, as it looks once every run has its answer.
view Teaser() {
  live diary = sample.live_three_years()
  live chart = charts.calendar(@diary.map(watched => watched.viewing))
  live verdicts = @diary.map(watched => Verdict.answered(watched.answer()))

  <figure>
    <Plot
      class="teaser"
      chart={@chart}
      verdicts={@verdicts}
      family={sample.members()}
      label="A sorted history, with a color for each person"
    />
    <figcaption>
      "Three years of the made-up family, sorted. Each mark is a viewing, and each color a person."
    </figcaption>
  </figure>
}
