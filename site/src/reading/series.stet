// Takes a second look at the titles that don't call their season "Season 2" or the like. It's
// worked out afresh from the whole history, so it doesn't matter how or when that was pasted.
import ../rules/history { History }
import ../rules/viewing { Viewing }
import ./titles { Title, with_own_name }

pub fn reread(history: History) -> List<Viewing> {
  // Each viewing keeps its id, and so its answer, and all but the name of what was watched.
  claim result.size == history.viewings.size
  claim every at, saved in history.viewings {
    result[at] == Viewing { ..saved, show: result[at].show, episode: result[at].episode }
  }

  history.viewings.map(viewing => {
    better = with_own_name(whole_title(viewing) else return viewing) else return viewing
    Viewing { ..viewing, show: better.show, episode: better.episode }
  })
}

fn whole_title(viewing: Viewing) -> Text? {
  if viewing.episode is none { viewing.show } else { viewing.title }
}
