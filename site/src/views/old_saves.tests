// Opens the page on what an earlier version saved. The JSON is written out by hand, so that it
// can't follow a change to today's types.
import test_tabs { BrowserTab, open_tab }

// An episode that was saved without its whole title.
pub data SavedEpisode { show: Text, season: Int = 1, number: Int, name: Text, seconds: Int = 3000 }

// The first versions saved no titles, and later ones saved some.
pub table Version | field: Str {
  before_titles   | ""
  with_titles     | `,"titled_from":0`
}

// The episodes were on the TV, a day apart from `start`. The family is Ana and Ben, and Ana is
// answered for them all.
pub fn saved_earlier(version: Version, start: Int, episodes: [SavedEpisode]) -> BrowserTab {
  viewings = List.filled_by(episodes.size, id => {
    SavedEpisode { show, season, number, name, seconds } = episodes[id]
    """
      \{"id":{id},"show":"{show}","episode":\{"season":{season},"number":{number},"name":"{name}"},
      "screen":"TV","start":{start + id * 86_400},"offset":0,"seconds":{seconds},"has_time":true}
      """
  })

  history = "\{\"viewings\":[{viewings.join(",")}],\"is_sample\":false{version.field}}"
  answers = List.filled_by(episodes.size, id => "[{id},\{\"people\":[0]}]").join(",")
  people = `"people":[{"id":0,"name":"Ana","color":0},{"id":1,"name":"Ben","color":1}]`
  tab = open_tab("/")
  tab.store(:local, "history", history)
  tab.store(:local, "family", "\{{people},\"answers\":[{answers}],\"next_id\":2}")
  tab.reload()
  tab
}
