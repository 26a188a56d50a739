// The frame around the screens, once there's a history.
import icons { Icon }
import widgets/tabs
import ../asking
import ../household
import ./keys
import ./profiles { Profiles }
import ./question { go_to_card }
import ./queue_screen { QueueScreen }
import ./runs_table { RunsTable }
import ./setup { Setup }

table Screen | label: Str {
  queue      | "Queue"
  runs       | "Runs"
  profiles   | "Profiles"
  setup      | "Family"
}

var screen = first_screen()

fn first_screen() -> Screen {
  if household.family.people.is_empty() { :setup } else { :queue }
}

pub fn press(key: KeyEvent) {
  keys.press(key, @screen == :queue and asking.run is not none)
}

// A history that follows an erased one begins as the first did.
task start_over {
  restart on household.history.viewings.is_empty()

  @screen = first_screen()
}

pub view Workspace() {
  fn ask_about(run: Size) {
    asking.open(run)
    @screen = :queue
    go_to_card()
  }

  <div class="workspace">
    <header>
      <h1>"Who watched " <em>"this?"</em></h1>
      <tabs.Tabs
        id="screens"
        aria-label="Screens"
        items={Screen.all}
        selected={@screen}
        on.select={@screen = value}
      >
        view label(item) { {item.label} }
      </tabs.Tabs>
      <div class="tools">
        <button
          class="ghost icon wide-only"
          aria-label="Keys"
          data-tip="Keys"
          on.click={keys.show_help()}
        >
          <Icon name={icons.keyboard}/>
        </button>
        <button
          class="ghost icon"
          aria-label="Undo"
          data-tip="Undo"
          disabled={not household.can_undo}
          on.click={asking.undo()}
        >
          <Icon name={icons.undo_2}/>
        </button>
        <button
          class="ghost icon"
          aria-label="Redo"
          data-tip="Redo"
          disabled={not household.can_redo}
          on.click={asking.redo()}
        >
          <Icon name={icons.redo_2}/>
        </button>
      </div>
    </header>
    <main>
      <tabs.Panel id="screens">
        match @screen {
          :queue => <QueueScreen on.finish={@screen = :profiles}/>
          :runs => <RunsTable on.open={ask_about(value)}/>
          :profiles => <Profiles/>
          :setup => <Setup on.done={@screen = :queue}/>
        }
      </tabs.Panel>
    </main>
    <keys.Help/>
  </div>
}
