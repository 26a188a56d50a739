// The frame around the screens, once there's a history.
import icons { Icon }
import widgets/tabs
import ../household
import ./setup { Setup }

table Screen | label: Str {
  setup      | "Family"
}

pub view Workspace() {
  var screen = Screen.setup

  <div class="workspace">
    <header>
      <h1>"Who watched " <em>"this?"</em></h1>
      <tabs.Tabs
        id="screens"
        aria-label="Screens"
        items={Screen.all}
        selected={@screen}
        on.select={@screen = value}
      >
        view label(item) { {item.label} }
      </tabs.Tabs>
      <div class="tools">
        <button
          class="ghost icon"
          aria-label="Undo"
          data-tip="Undo"
          disabled={not household.can_undo}
          on.click={household.undo_change()}
        >
          <Icon name={icons.undo_2}/>
        </button>
        <button
          class="ghost icon"
          aria-label="Redo"
          data-tip="Redo"
          disabled={not household.can_redo}
          on.click={household.redo_change()}
        >
          <Icon name={icons.redo_2}/>
        </button>
      </div>
    </header>
    <main>
      <tabs.Panel id="screens">
        match @screen {
          :setup => <Setup/>
        }
      </tabs.Panel>
    </main>
  </div>
}
