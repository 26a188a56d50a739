// Phrases that several screens share.
import locale
import ../grouping/shows { Habit, Show }
import ../rules/family { Answer, Family, PersonId }
import ../rules/piles { Pile }
import ../rules/verdicts { Verdict }
import ../rules/viewing { Viewing }

pub fn counted(count: Int, one: Str, many: Str) -> Text {
  "{count.with_commas()} {if count == 1 { one } else { many }}"
}

pub fn viewings_counted(count: Int) -> Text { counted(count, "viewing", "viewings") }

pub fn date_span(first: Viewing, last: Viewing) -> Text {
  if first.date() == last.date() { return locale.date(first.date()) }
  "{locale.date(first.date())} to {locale.date(last.date())}"
}

pub fn names(ids: [PersonId], family: Family) -> Text {
  locale.list(family.people.filter(person => ids.has(person.id)).map(person => person.name))
}

pub fn answer_label(answer: Answer, family: Family) -> Text {
  match answer {
    :people(audience) => names(audience, family)
    :guest => "A guest"
    :unassigned => "Unassigned"
  }
}

// As in "S1 E4 to S3 E2". It's empty for a film.
pub fn episode_span(show: Show, steps: [Size]) -> Text {
  first = show.episodes.get(steps.min() else 0) else return ""
  last = show.episodes[steps.max() else 0]
  if first == last { first.label() } else { "{first.label()} to {last.label()}" }
}

pub fn habit_label(habit: Habit) -> Text { "{habit.screen}, {habit.part.phrase}" }

pub fn verdict_label(verdict: Verdict, family: Family) -> Text {
  match verdict {
    :answered(answer) => answer_label(answer, family)
    :guessed(audience) => "{names(audience, family)} (guess)"
    :open => "No answer yet"
  }
}

// The day, and the time if the history gave one.
pub fn when_label(viewing: Viewing) -> Text {
  date = locale.date(viewing.date())
  if viewing.has_time { "{date}, {locale.time(viewing.time_of_day())}" } else { date }
}

pub fn episode_label(viewing: Viewing) -> Text {
  episode = viewing.episode else return "Film"
  if episode.number is none { episode.label() } else { "{episode.label()} {episode.name}".trim() }
}

pub fn pile_name(pile: Pile, family: Family) -> Text {
  match pile {
    :person(id) => names([id], family)
    :guests => "Guests"
    :unassigned => "Unassigned"
  }
}
