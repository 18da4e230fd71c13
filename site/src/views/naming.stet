// An exploration's title and the word for its objects, and the dialog that changes them.
import unicode
import ../projects
import ../rules/vocabulary { tidy_noun }
import ./project_dialog { ProjectDialog }

data Names { title: Text, noun: Text }

live names = Names { title: projects.shown.title, noun: projects.shown.exploration.vocabulary.noun }

// The names as they were when the dialog was opened.
var opened: Names? = none

pub fn rename_project() { @opened = @names }

pub fn tidy_title(typed: Str) -> Text {
  title = unicode.trim(typed)
  if title.is_empty() { "Untitled" } else { title }
}

pub view NameFields(edit title: Text, edit noun: Text) {
  <div class="fields">
    <label>
      "Title"
      <input autocomplete="off" placeholder="such as Binary operations" value={edit @title}/>
    </label>
    <label>
      "Each example is a…"
      <input autocomplete="off" placeholder="such as operation" value={edit @noun}/>
    </label>
  </div>
}

pub view RenameDialog() {
  if @opened is some(start) {
    <ProjectDialog title_id="rename-title" is_current={start == @names} on.close={@opened = none}>
      <RenameForm start={start}/>
    </ProjectDialog>
  }
}

view RenameForm(start: Names) {
  var title = start.title
  var noun = start.noun

  fn save() {
    if not projects.refresh() or start != @names { return }
    projects.rename(tidy_title(@title), tidy_noun(@noun))
    @opened = none
  }

  <form on.submit={save()}>
    <h2 id="rename-title">"Rename this exploration"</h2>
    <NameFields title={edit @title} noun={edit @noun}/>
    <footer>
      <button type="button" on.click={@opened = none}>"Cancel"</button>
      <button class="primary">"Rename"</button>
    </footer>
  </form>
}
