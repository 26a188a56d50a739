// What's saved in the browser, and all that follows from it. Other files change it only by calling
// the functions here.
import json { Json }
import storage
import extra/undo
import ./grouping/runs { find_runs }
import ./guessing/guesses { investigate }
import ./reading/adding { Addition }
import ./rules/family { Answer, Family, PersonId }
import ./rules/history { History }
import ./rules/piles
import ./rules/screens { Alias }
import ./rules/timeline { Timeline }
import ./rules/verdicts { answered_only }
import ./sample/sample
import ./titles/stages { reread }

const undo_steps = 100

// Undo covers the people, their answers and the screens' names. It's cleared when another tab
// saves, or it would erase that tab's work.
var changes = undo.History<Family>.new(max_steps: undo_steps)

// The history is large and seldom changes, so it's saved apart from the answers.
live saved_history = storage.slot("history", History())
live saved_family = storage.slot("family", Family(), on.outside_change: @changes.clear())

// A download has to be known when it's pasted back, whatever has been renamed or undone since.
data Downloaded { aliases: List<Alias> = [] }
Downloaded is Json

live saved_downloaded = storage.slot("downloaded", Downloaded {})

pub live history = @saved_history.value
pub live family = @saved_family.value

pub live is_damaged =
  @saved_history.is_unreadable or @saved_family.is_unreadable or @saved_downloaded.is_unreadable

pub live timeline = Timeline(reread(@history))

// The runs depend on this part of the family alone, so an answer doesn't have them found again.
pub live screen_names = @family.screen_names
pub live grouping = find_runs(@timeline.viewings, names: @screen_names)
pub live answers = answered_only(@timeline, @family)
pub live findings = investigate(@timeline, @grouping, @family)
pub live tally = piles.tally(@findings.verdicts)

// The names that a download may have for the screens.
pub live aliases = Set.of(@saved_downloaded.value.aliases + @screen_names.aliases()).keys()

// While this stays the same, each position in the timeline means the same viewing.
pub live order = @timeline.viewings.map(viewing => viewing.id)

// While this stays the same, each run's id means the same viewings too. A paste may change it even
// if it adds none, and so may a screen's name.
pub live numbering = (@grouping.run_of, @order)

pub live can_undo = @changes.can_undo()
pub live can_redo = @changes.can_redo()

fn change_family<R: Owned>(make_change: pure fn(edit Family) -> R) -> R {
  (before, outcome) = @saved_family.change(it => {
    unchanged = copy it
    (unchanged, make_change(edit it))
  })

  if before != @saved_family.value { @changes.record(before) }
  outcome
}

pub fn undo_change() {
  var restored = copy @saved_family.value
  if @changes.undo(edit restored) { @saved_family.set(restored) }
}

pub fn redo_change() {
  var restored = copy @saved_family.value
  if @changes.redo(edit restored) { @saved_family.set(restored) }
}

pub fn add_person(name: Str) { change_family(it => it.add_person(name)) }

pub fn rename_person(id: PersonId, name: Str) { change_family(it => it.rename_person(id, name)) }

pub fn remove_person(id: PersonId) { change_family(it => it.remove_person(id)) }

// Returns false if the name is refused.
pub fn name_screen(screen: Str, typed: Str) -> Bool {
  change_family(it => it.name_screen(screen, typed))
}

pub fn note_download() {
  fresh = @screen_names.aliases().filter(it => not @saved_downloaded.value.aliases.has(it))
  if not fresh.is_empty() { @saved_downloaded.change(it => it.aliases.extend(fresh)) }
}

// `positions` are in the timeline.
pub fn answer(positions: [Size], given: Answer) {
  ids = positions.map(at => @timeline.viewings[at].id)
  change_family(it => { _ = it.answer(ids, given) })
}

pub fn forget(positions: [Size]) {
  ids = positions.map(at => @timeline.viewings[at].id)
  change_family(it => it.forget(ids))
}

// Returns how many of the viewings were new.
pub fn add_paste(addition: Addition) -> Int {
  // If an earlier history couldn't be saved, its answers mustn't land on these viewings.
  @changes.clear()
  @saved_history.read_again()
  known = @saved_history.value.viewings.size
  @saved_family.change(it => it.forget(it.answers.keys().filter(id => id >= known)))
  @saved_history.change(it => addition.apply_to(edit it))
}

pub fn load_sample() {
  var made_up = History()
  made_up.is_sample = true
  _ = made_up.add(sample.live_three_years().map(watched => watched.viewing))
  replace_all(made_up, sample.members())
}

pub fn leave_sample() { replace_all(History(), Family()) }

pub fn erase() {
  replace_all(History(), Family())

  // A slot holds on to text that it couldn't read, in place or as "history.unread" or the like.
  for key in Storage.keys(:local) {
    if key.cut('.').0 is "history" | "family" | "downloaded" { _ = Storage.set(:local, key, none) }
  }
}

fn replace_all(new_history: History, new_family: Family) {
  @changes.clear()
  @saved_downloaded.set(Downloaded {})
  @saved_family.set(new_family)
  @saved_history.set(new_history)
}
