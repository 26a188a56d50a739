import ../reading/paste { read_history }
import ../rules/fixtures { ana, ben, episode, family_of_three, film }
import ../rules/viewing { Episode }

test "a download says who watched, and whether that's a guess" {
  viewings = [episode(3, 1), film("TV", 90, 60), episode(4, 2, show: "=1+1")]
  verdicts: List<Verdict> = [:guessed([ana, ben]), :answered(:guest), :open]
  rows = csv.rows(history_csv([0, 1, 2], viewings, verdicts, family_of_three()), ',')
  expect rows[1..].map(row => row.join(",")) == [
    "2024-01-02,20:00:00,Docks,1,3,TV,1800,Ana & Ben,Guess",
    "2024-01-01,01:30:00,Film,,,TV,3600,A guest,Answered",
    "2024-01-03,20:00:00,'=1+1,1,4,TV,1800,,In the queue",
  ]
}

test "a download reads back as the same viewings" {
  named = Viewing {
    ..episode(1, 2),
    episode: Episode { season: 2, name: "Rain, Again" },
    seconds: none,
  }

  viewings = [film("TV", 90, 60), episode(3, 1), named]
  text = history_csv([0, 1, 2], viewings, List.filled(3, Verdict.open), Family())
  expect read_history(text, :day_first, none, _ => 0).viewings == viewings
}
