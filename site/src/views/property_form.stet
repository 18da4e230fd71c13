// The dialogs that add, rename and remove a property.
import widgets/dialog
import ../projects
import ../rules/properties { Property }
import ../rules/vocabulary { tidy_name }
import ../rules/wording { citation }
import ../session
import ./refusals { explain }

type Purpose = add | change(property: Property, name: Text)

var opened: (Int, Purpose)? = none

// The dialog goes if another tab takes away the exploration or the property that it was opened for.
live purpose = if @opened is some((project, wanted))
    and project == projects.shown.id
    and still_applies(wanted) {
  wanted
} else {
  none
}

fn still_applies(wanted: Purpose) -> Bool {
  :change(property, name) = wanted else return true
  session.vocabulary.names.get(property) == name
}

fn open(wanted: Purpose) { @opened = (projects.shown.id, wanted) }
fn close() { @opened = none }

pub fn enter_property() { open(:add) }

pub fn change_property(property: Property) {
  open(:change(property, session.vocabulary.name(property)))
}

pub view PropertyDialog() {
  if @purpose is some(shown) {
    <dialog.AlertDialog aria-labelledby="property-title" class="form-dialog" on.close={close()}>
      match shown {
        :add => <AddForm/>
        :change(property, _) => <ChangeForm property={property}/>
      }
    </dialog.AlertDialog>
  }
}

view NameField(edit name: Text) {
  <label>
    "Name"
    <input autofocus autocomplete="off" aria-label="Name" value={edit @name}/>
    <small>"Finish “it is …”, as in “finite” or “a field”, or begin with “has”."</small>
  </label>
}

view AddForm() {
  var name = ""
  var holders = List<Text>()
  var problem: Text? = none

  fn save() {
    session.add_property(tidy_name(@name), @holders)
    close()
  }

  fn tick(example: Str, has_it: Bool) {
    @holders.retain(other => other != example)
    if has_it { @holders.push(example) }
  }

  <form on.submit={save() catch refusal { @problem = explain(refusal) }} on.input={@problem = none}>
    <h2 id="property-title">"Add a property"</h2>
    <NameField name={edit @name}/>
    if not session.exploration.examples.is_empty() {
      <fieldset>
        <legend>"Tick each example that has it. The others will count as lacking it."</legend>
        <div class="holders">
          for example in session.exploration.examples {
            <label>
              <input
                type="checkbox"
                checked={@holders.has(example.name)}
                on.change={tick(example.name, checked)}
              />
              <span class="math">{example.name}</span>
            </label>
          }
        </div>
      </fieldset>
    }
    if @problem is some(message) { <p class="alert danger" role="alert">{message}</p> }
    <footer>
      <button type="button" on.click={close()}>"Cancel"</button>
      <button class="primary">"Add to the table"</button>
    </footer>
  </form>
}

view ChangeForm(property: Property) {
  var name = session.vocabulary.names.get(property) else ""
  var problem: Text? = none

  fn save() {
    session.rename_property(property, tidy_name(@name))
    close()
  }

  accepted = session.exploration.accepted
  mentions = accepted.filter(statement => statement.mentions(property))

  <form on.submit={save() catch refusal { @problem = explain(refusal) }} on.input={@problem = none}>
    <h2 id="property-title">"Change a property"</h2>
    <NameField name={edit @name}/>
    if not mentions.is_empty() {
      <p class="muted">"Removing it also withdraws {citation(accepted, mentions)}."</p>
    }
    if @problem is some(message) { <p class="alert danger" role="alert">{message}</p> }
    <footer>
      <button
        type="button"
        class="ghost danger aside"
        on.click={
          session.remove_property(property)
          close()
        }
      >
        "Remove"
      </button>
      <button type="button" on.click={close()}>"Cancel"</button>
      <button class="primary">"Rename"</button>
    </footer>
  </form>
}
