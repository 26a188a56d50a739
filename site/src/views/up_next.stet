// A person's next episode of each series.
import ../household
import ../profiles/bookmarks { Bookmark, Next }
import ./words { counted }

pub view UpNext(bookmarks: List<Bookmark>) {
  if bookmarks.is_empty() {
    <p class="muted">"No series yet. They'll appear as the queue is answered."</p>
  }
  <ul class="bookmarks">
    for bookmark in bookmarks { <Card bookmark={bookmark}/> }
  </ul>
}

view Card(bookmark: Bookmark) {
  live show = household.grouping.shows[bookmark.show]
  live total = @show.episodes.size

  <li class="bookmark" class.guess={bookmark.is_guess()}>
    <h4>{@show.name}</h4>
    <p class="next">
      <strong>{headline(bookmark.next)}</strong>
      if bookmark.is_guess() { " " <span class="badge">"Guess"</span> }
    </p>
    if caveat(bookmark.next) is some(sentence) { <small>{sentence}</small> }
    if bookmark.is_guess() { <small>{without_guesses(bookmark)}</small> }
    <div class="bar" aria-hidden="true">
      <span style.width="{100 * bookmark.answered / @total}%"></span>
      <span class="faint" style.width="{100 * bookmark.guessed / @total}%"></span>
    </div>
    <small class="seen">{seen(bookmark, @total)}</small>
  </li>
}

pub fn headline(next: Next) -> Text {
  match next {
    :finish(episode) => "Finish {episode.label()}"
    :known(episode) | :new_season(episode, _) | :beyond(episode) | :season_beyond(episode, _) =>
      episode.label()
    :after(episode) => "After {episode.label()}"
  }
}

fn caveat(next: Next) -> Text? {
  match next {
    :finish(_) => "Stopped before halfway."
    :known(episode) if episode.number is not none and not episode.name.is_empty() => episode.name
    :known(_) => none
    :new_season(_, last) => "If {last.label()} ended its season."
    :season_beyond(_, last) => "If {last.label()} ended its season, and there's another."
    :beyond(_) | :after(_) => "If there is one. Nobody's got further."
  }
}

fn without_guesses(bookmark: Bookmark) -> Text {
  next = bookmark.by_answers else return "All of this series is guessed."
  "By answers alone: {headline(next)}."
}

fn seen(bookmark: Bookmark, total: Size) -> Text {
  all = "Seen {bookmark.answered + bookmark.guessed} of the family's {counted(total, "episode", "episodes")}"
  if bookmark.guessed > 0 { "{all}, {bookmark.guessed} guessed" } else { all }
}
