// The explorations that are saved in this browser, which of them is shown, and Undo.
import json { Json }
import storage
import extra/undo
import ./rules/exploration { Exploration, Refusal }
import ./rules/logic { Statement }
import ./saved_work { Project, first_visit, read_saved }

live store =
  storage.slot("explorations", first_visit(), from_text: read_saved, on.outside_change: catch_up())

// Each tab has its own choice, which starts as the latest that any tab made.
var shown_id = Storage.get(:local, "shown")?.to_int() else 0
var history = undo.History<Project>.new(max_steps: 200)

// This goes up whenever the shown exploration may have changed, unless a note was typed here.
pub var revision = 0

// The revision in which a note was last typed, and what the note is about.
var latest_typing: (Int, Statement)? = none

pub live all = @store.value.projects
pub live shown = @all.first_where(project => project.id == @shown_id) else @all[0]
pub live damaged_texts = @store.value.damaged
pub live can_undo = @history.can_undo()
pub live can_redo = @history.can_redo()

// The shown project as this tab last left it. Undo only applies while the saved one is the same.
var last_seen = @shown

fn forget_history() {
  @history.clear()
  @revision += 1
  @last_seen = @shown
}

fn catch_up() {
  if @shown != @last_seen { forget_history() }
}

// Takes in any save by another tab that this one hasn't yet heard of. Returns false if that deleted
// the exploration that was shown.
pub fn refresh() -> Bool {
  id = @shown.id
  @store.read_again()
  catch_up()
  @shown.id == id
}

pub fn show(id: Int) {
  @shown_id = id
  _ = Storage.set(:local, "shown", "{id}")
  forget_history()
}

// Changes the newest saved copy of the shown project, and returns that as it was. It may be newer
// than the one on the screen, or have gone, if this tab hasn't yet heard of another's save.
fn save(make_change: pure fn(edit Project) fails Refusal) -> Project? {
  id = @shown.id
  before = @store.change(saved => {
    at = try saved.projects.find_where(project => project.id == id)
    found = copy saved.projects[at]
    make_change(edit saved.projects[at])
    some(found)
  })

  if before != @last_seen { forget_history() }
  @last_seen = @shown
  before
}

// Changes the shown project, as one step for Undo.
fn change_project(make_change: pure fn(edit Project) fails Refusal) {
  before = save(make_change) else return
  @revision += 1
  if @shown != before { @history.record(before) }
}

pub fn change(make_change: pure fn(edit Exploration) fails Refusal) {
  change_project(it => make_change(edit it.exploration))
}

// A note is saved as it's typed, and typing on in the same note is one step for Undo.
pub fn write_note(statement: Statement, note: Str) {
  before = save(it => it.exploration.write_note(statement, note)) else return
  if @latest_typing != (@revision, statement) { @history.record(before) }
  @latest_typing = (@revision, statement)
}

fn restore(project: Project) {
  expected = copy @last_seen
  _ = save(it => if it == expected { it = copy project })
  @revision += 1
}

pub fn undo() {
  var project = copy @shown
  if @history.undo(edit project) { restore(project) }
}

pub fn redo() {
  var project = copy @shown
  if @history.redo(edit project) { restore(project) }
}

pub fn start_over() {
  starter = @shown.starter else return
  change(it => it = starter.exploration())
}

pub fn create(title: Str, exploration: Exploration, conventions: Str) {
  show(@store.change(saved => {
    id = saved.new_id()
    saved.projects.push(Project { id, title, exploration, conventions_from_file: conventions })
    id
  }))
}

pub fn rename(title: Str, noun: Str) {
  change_project(it => {
    it.title = title
    it.exploration.rename_objects(noun)
  })
}

// The starters can't be deleted, so there's always something to show.
pub fn delete(id: Int) {
  @store.change(
    saved => saved.projects =
      saved.projects.filter(project => project.id != id or project.starter is not none)
  )
  show(@shown.id)
}

pub fn discard_damaged(text: Str) {
  @store.change(saved => saved.damaged.retain(other => other != text))
}

// What goes in a file, for a backup or for a colleague.
pub data ProjectFile { title: Text, conventions: Text = "", exploration: Exploration }
ProjectFile is Json { is_saved = true }

pub fn as_file() -> Text {
  json.encode(ProjectFile {
    title: @shown.title,
    conventions: @shown.conventions(),
    exploration: @shown.exploration,
  })
}

pub fn read_file(text: Str) -> ProjectFile? {
  // A file that was merged by hand may have an answer twice, but the page never sees that.
  claim if result is some(opened) {
    opened.exploration.theorems.all_distinct(statement => statement)
      and opened.exploration.left_open.all_distinct(statement => statement)
  }

  var file = try json.try_decode<ProjectFile>(text)
  file.exploration.drop_repeated_answers()
  file
}
