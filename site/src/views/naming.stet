// An exploration's title and the word for its objects, and the dialog that changes them.
import unicode
import ../basis { Basis }
import ../projects
import ../rules/vocabulary { tidy_noun }
import ../session
import ./project_dialog { ProjectDialog }

data Names { title: Text, noun: Text }

fn Names.basis(self) -> Basis { :names(@title, @noun) }

// The names as they were when the dialog was opened.
var opened: Names? = none

pub fn rename_project() {
  @opened = Names { title: projects.shown.title, noun: session.vocabulary.noun }
}

pub fn tidy_title(typed: Str) -> Text {
  title = unicode.trim(typed)
  if title.is_empty() { "Untitled" } else { title }
}

pub view NameFields(edit title: Text, edit noun: Text) {
  <div class="fields">
    <label>
      "Title"
      <input autocomplete="off" placeholder="such as Binary operations" value={edit @title}/>
    </label>
    <label>
      "Each example is a…"
      <input autocomplete="off" placeholder="such as operation" value={edit @noun}/>
    </label>
  </div>
}

pub view RenameDialog() {
  if @opened is some(start) {
    <ProjectDialog title_id="rename-title" basis={start.basis()} on.close={@opened = none}>
      <RenameForm start={start}/>
    </ProjectDialog>
  }
}

view RenameForm(start: Names) {
  var title = start.title
  var noun = start.noun

  fn save() {
    if session.rename(start.basis(), tidy_title(@title), tidy_noun(@noun)) { @opened = none }
  }

  <form on.submit={save()}>
    <h2 id="rename-title">"Rename this exploration"</h2>
    <NameFields title={edit @title} noun={edit @noun}/>
    <footer>
      <button type="button" on.click={@opened = none}>"Cancel"</button>
      <button class="primary">"Rename"</button>
    </footer>
  </form>
}
