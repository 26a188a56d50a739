// The keyboard's shortcuts.
import widgets/dialog
import widgets/shortcuts { Command }
import ../asking
import ../guessing/related { Relation }
import ../household
import ../rules/family { PersonId }
import ./presses { is_fresh }

type Action =
  | toggle(PersonId)
  | add_closest
  | add_series
  | confirm
  | guest
  | forgotten
  | later
  | undo
  | redo
  | help

// Each of the first people has a digit.
const digit_keys = 9

var listener = shortcuts.Listener()
var shows_help = false

const anywhere: List<Command<Action>> = [
  Command { id: :undo, label: "Undo", keys: "mod+z" },
  Command { id: :redo, label: "Redo", keys: "mod+shift+z" },
  Command { id: :help, label: "Show these keys", keys: "?" },
]

const answers: List<Command<Action>> = [
  Command { id: :add_closest, label: "Tick the chain of episodes, or the films", keys: "a" },
  Command { id: :add_series, label: "Tick the rest of the series", keys: "s" },
  Command { id: :confirm, label: "Yes: answer with who's ticked, or with the guess", keys: "y" },
  Command { id: :guest, label: "A guest", keys: "g" },
  Command { id: :forgotten, label: "Nobody remembers", keys: "n" },
  Command { id: :later, label: "Ask me later", keys: "l" },
]

live in_the_queue: List<Command<Action>> = List.filled_by(
  min(household.family.people.size, digit_keys),
  i => {
    person = household.family.people[i]
    Command { id: Action.toggle(person.id), label: "Tick {person.name}", keys: "{i + 1}" }
  },
)
  + answers
  + anywhere

pub fn press(key: KeyEvent, is_in_queue: Bool) {
  if not is_fresh(key) { return }
  action = @listener.press(key, if is_in_queue { @in_the_queue } else { anywhere }) else return
  match action {
    :toggle(id) => {
      asking.toggle_person(id)
      Window.focus("confirm")
    }
    :add_closest => toggle_lists([:chain, :films])
    :add_series => toggle_lists([:series])
    :confirm => asking.reply(:yes)
    :guest => asking.reply(:guest)
    :forgotten => asking.reply(:forgotten)
    :later => asking.postpone()
    :undo => asking.undo()
    :redo => asking.redo()
    :help => show_help()
  }
}

fn toggle_lists(relations: [Relation]) {
  asking.toggle_added(asking.related.filter(row => relations.has(row.relation)))
}

pub fn show_help() { @shows_help = true }

pub view Help() {
  if @shows_help {
    <dialog.Dialog aria-label="Keys" on.close={@shows_help = false}>
      <div class="stack">
        <h2>"Keys for the queue"</h2>
        <shortcuts.Sheet commands={@in_the_queue}/>
        <button on.click={@shows_help = false}>"Close"</button>
      </div>
    </dialog.Dialog>
  }
}
