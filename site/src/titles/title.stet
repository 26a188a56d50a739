// A title, as one of the stages in stages.stet has read it.
import ../rules/viewing { Episode, Viewing }

// `whole` is an episode's title as it was written, if there may be more to make of it.
pub data Title { show: Text, episode: Episode? = none, whole: Text? = none }

pub fn first_reading(viewing: Viewing) -> Title {
  Title { show: viewing.show, episode: viewing.episode, whole: viewing.title }
}

// The title as it was written, if that was kept. A film's name is all of its title.
pub fn Title.as_kept(self) -> Text? {
  if @whole is none and @episode is none { @show } else { @whole }
}

// A title that's read as this episode. The number comes first, since the name may have another.
pub fn Title.written(self) -> Text? {
  if @whole is not none { return @whole }
  episode = try @episode
  number = episode.number.map(it => " (Episode {it})") else ""
  "{@show}: Season {episode.season}:{number} {episode.name}"
}
