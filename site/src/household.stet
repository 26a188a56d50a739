// What's saved in the browser, and all that follows from it. Other files change it only by calling
// the functions here.
import storage
import ./grouping/runs { find_runs }
import ./guessing/guesses { investigate }
import ./rules/family { Family }
import ./rules/history { History }
import ./rules/piles
import ./rules/timeline { Timeline }
import ./rules/viewing { Viewing }
import ./sample/cast { Member }
import ./sample/sample

// The history is large and seldom changes, so it's saved apart from the answers.
live saved_history = storage.slot("history", History())
live saved_family = storage.slot("family", Family())

pub live history = @saved_history.value
pub live family = @saved_family.value
pub live timeline = Timeline(@history.viewings)
pub live grouping = find_runs(@timeline.viewings)
pub live findings = investigate(@timeline, @grouping, @family)
pub live tally = piles.tally(@findings.verdicts)

// Returns how many of the viewings were new.
pub fn add_viewings(viewings: [Viewing]) -> Int {
  // If an earlier history couldn't be saved, its answers mustn't land on these viewings.
  @saved_history.read_again()
  known = @saved_history.value.viewings.size
  @saved_family.change(it => it.forget(it.answers.keys().filter(id => id >= known)))
  @saved_history.change(it => it.add(viewings))
}

pub fn load_sample() {
  var made_up = History(), members = Family()
  made_up.is_sample = true
  _ = made_up.add(sample.live_three_years().map(watched => watched.viewing))
  for member in Member.all { members.add_person(member.label) }
  @saved_family.set(members)
  @saved_history.set(made_up)
}
