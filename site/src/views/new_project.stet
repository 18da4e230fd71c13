// The dialog that starts an exploration from a list of properties, a table or a saved file.
import uploads
import widgets/combobox
import widgets/dialog
import widgets/tabs
import ../projects
import ../rules/exploration { Exploration }
import ../rules/table_text { corner_rule, from_properties, from_table }
import ../rules/vocabulary { tidy_noun }
import ../session
import ./naming { NameFields, tidy_title }
import ./table_field { TableField }

const sample_table =
  "name, commutative, associative, has an identity\naddition, 1, 1, 1\nsubtraction, 0, 0, 0"

table Source | title: Str {
  properties | "From properties"
  table      | "From a table"
  file       | "From a saved file"
}

var is_open = false

pub fn enter_project() { @is_open = true }

fn start(title: Str, exploration: Exploration, conventions: Str = "") {
  projects.create(title, exploration, conventions)
  session.show(:explore)
  @is_open = false
}

pub view NewProjectDialog() {
  if @is_open {
    <dialog.AlertDialog
      aria-labelledby="project-title"
      class="form-dialog"
      on.close={@is_open = false}
    >
      <NewProjectForm/>
    </dialog.AlertDialog>
  }
}

view NewProjectForm() {
  var source = Source.properties
  var title = ""
  var noun = ""
  var names = List<combobox.Option>()
  var pasted = ""
  var problem: Text? = none

  fn submit() {
    kind = tidy_noun(@noun)
    exploration = if @source == :table {
      from_table(kind, @pasted)
    } else {
      from_properties(kind, @names.map(name => name.label))
    }

    start(tidy_title(@title), exploration)
  }

  action open_saved(file: File) {
    skip if running

    text = await Files.read_text(file) else ""
    if projects.read_file(text) is some(saved) {
      start(saved.title, saved.exploration, conventions: saved.conventions)
    } else {
      @problem = "That isn't an exploration that this page saved, or it has been damaged."
    }
  }

  <form on.submit={submit() catch bad { @problem = bad.message }} on.input={@problem = none}>
    <h2 id="project-title">"New exploration"</h2>
    <tabs.Tabs
      id="sources"
      aria-label="Source"
      items={Source.all}
      selected={@source}
      on.select={(@source, @problem) = (value, none)}
    >
      view label(each) { {each.title} }
    </tabs.Tabs>
    <tabs.Panel id="sources" class="stack source">
      if @source != :file {
        <NameFields title={edit @title} noun={edit @noun}/>
      }
      match @source {
        :properties => {
          <label for="names">"Properties, with commas between them"</label>
          <combobox.MultiSelect
            id="names"
            placeholder="such as commutative, associative, has an identity"
            allows_custom={true}
            options={[]}
            chosen={@names}
            on.change={@names = value}
          />
          <small class="muted">
            "Each finishes “it is …”, or begins with “has”. The table starts empty, and your counterexamples fill it."
          </small>
        }
        :table => {
          <TableField text={edit @pasted} sample={sample_table} on.load={@problem = value}>
            "Paste from a spreadsheet. {corner_rule("The properties' headings", tidy_noun(@noun))} Choose one of x, 1 and yes to write where an example has a property. A blank means that it doesn't, and ? that it's unknown."
          </TableField>
        }
        :file => {
          <p class="muted">
            "Open what you or a colleague got from “Save to a file”. It's added beside your other explorations."
          </p>
          <uploads.FileButton
            accept=".json"
            multiple={false}
            on.files={for file in value { open_saved(file) }}
          >
            "Choose the file"
          </uploads.FileButton>
        }
      }
    </tabs.Panel>
    if @problem is some(message) { <p class="alert danger" role="alert">{message}</p> }
    <footer>
      <button type="button" on.click={@is_open = false}>"Cancel"</button>
      if @source != :file { <button class="primary">"Start exploring"</button> }
    </footer>
  </form>
}
