// Adding, renaming and removing the people in the family.
import icons { Icon }
import unicode
import widgets/dialog
import ../household
import ../rules/family { Person, PersonId }
import ./faces { Face }

// `owner` is the person who's being renamed, and may keep their own name.
fn problem_with(name: Str, owner: PersonId?) -> Text? {
  if name.is_empty() { return "Give a name." }
  namesake = try household.family.people.first_where(
    person => person.id != owner and unicode.name_key(person.name) == unicode.name_key(name)
  )
  "There's already someone called {namesake.name}."
}

pub view People() {
  var typed = ""
  var problem: Text? = none

  fn add() {
    name = unicode.trim(copy @typed)
    @problem = problem_with(name, none)
    if @problem is not none { return }
    household.add_person(name)
    @typed = ""
  }

  fn rename(person: Person, new_name: Str) {
    name = unicode.trim(new_name)
    @problem = problem_with(name, person.id)
    if @problem is none { household.rename_person(person.id, name) }
  }

  <div class="stack">
    <ul class="people" tabindex="-1">
      for person in household.family.people {
        <li>
          <Face person={person}/>
          <input
            aria-label="Rename {person.name}"
            value={person.name}
            on.change={rename(person, value)}
          />
          <button
            class="ghost icon"
            aria-label="Remove {person.name}"
            on.click={await remove(person)}
          >
            <Icon name={icons.x}/>
          </button>
        </li>
      }
    </ul>
    <form on.submit={add()}>
      <input
        aria-label="Name"
        placeholder="Name"
        autocomplete="off"
        autofocus={household.family.people.is_empty()}
        value={edit @typed}
      />
      <button><Icon name={icons.plus}/>"Add person"</button>
    </form>
    if @problem is some(message) { <p class="danger" role="alert">{message}</p> }
  </div>
}

fn remove(person: Person) {
  has_answers = household.family.answers.any((_, answer) => answer.watchers().has(person.id))
  if has_answers {
    detail =
      "What they watched alone goes back in the queue. What they shared stays with the others."
    title = "Remove {person.name}?"
    if not await dialog.confirm(title, detail: detail, accept: "Remove", is_destructive: true) {
      return
    }
  }

  household.remove_person(person.id)
}
