// An exploration's title and the word for its objects, and the dialog that changes them.
import unicode
import widgets/dialog
import ../projects
import ../rules/vocabulary { tidy_noun }

var is_renaming = false

pub fn rename_project() { @is_renaming = true }

pub fn tidy_title(typed: Str) -> Text {
  title = unicode.trim(typed)
  if title.is_empty() { "Untitled" } else { title }
}

pub view NameFields(edit title: Text, edit noun: Text) {
  <div class="fields">
    <label>
      "Title"
      <input autocomplete="off" placeholder="such as Binary operations" value={edit @title}/>
    </label>
    <label>
      "Each example is a…"
      <input autocomplete="off" placeholder="such as operation" value={edit @noun}/>
    </label>
  </div>
}

pub view RenameDialog() {
  if @is_renaming {
    <dialog.AlertDialog
      aria-labelledby="rename-title"
      class="form-dialog"
      on.close={@is_renaming = false}
    >
      <RenameForm key={projects.shown.id}/>
    </dialog.AlertDialog>
  }
}

view RenameForm() {
  var title = projects.shown.title
  var noun = projects.shown.exploration.vocabulary.noun

  fn save() {
    projects.rename(tidy_title(@title), tidy_noun(@noun))
    @is_renaming = false
  }

  <form on.submit={save()}>
    <h2 id="rename-title">"Rename this exploration"</h2>
    <NameFields title={edit @title} noun={edit @noun}/>
    <footer>
      <button type="button" on.click={@is_renaming = false}>"Cancel"</button>
      <button class="primary">"Rename"</button>
    </footer>
  </form>
}
