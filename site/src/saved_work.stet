// All that's kept in the browser, and how it's read back.
import json { Json }
import ./rules/exploration { Exploration }
import ./starters/starter { Starter }

pub data Project {
  key id: Int,
  title: Text,
  starter: Starter? = none,
  exploration: Exploration,
  // A copy that's opened from a file has no starter to ask.
  conventions_from_file: Text = "",
}

pub Project is Json

// What the results take for granted about the objects, or "" if nothing has been said.
pub fn Project.conventions(self) -> Text {
  if @starter is some(starter) { starter.subject().about } else { @conventions_from_file }
}

// `damaged` has the texts that couldn't be read, until the researcher discards them.
pub data Saved { projects: List<Project>, next_id: Int, damaged: List<Text> = [] }
  where projects.size >= 1

pub Saved is Json

pub fn first_visit() -> Saved {
  var projects = List<Project>()
  for id, starter in Starter.all {
    projects.push(Project {
      id,
      title: starter.subject().title,
      starter,
      exploration: starter.exploration(),
    })
  }

  Saved { projects, next_id: projects.size }
}

// After damage, `next_id` may be one that's in use.
pub fn Saved.new_id(edit self) -> Int {
  claim not @projects.any(project => project.id == result)

  while @projects.any(project => project.id == @next_id) { @next_id += 1 }
  @next_id += 1
  @next_id - 1
}

// The same text, with each exploration left unread.
data Outline is Json { projects: List<json.RawJson>, next_id: Int, damaged: List<Text> = [] }

// This never gives none, which would have the page forget the text.
pub fn read_saved(text: Str) -> Saved? {
  var saved = json.try_decode<Saved>(text) else salvage(text)

  // An exploration that had another's id would be hidden behind it, and deleted with it.
  for at in 0..saved.projects.size {
    if saved.projects[..at].any(other => other.id == saved.projects[at].id) {
      id = saved.new_id()
      saved.projects[at].id = id
    }
  }

  saved
}

// Keeps the sound explorations, starts any other starter afresh, and sets the damaged text aside.
fn salvage(text: Str) -> Saved {
  outline = json.try_decode<Outline>(text)
  parts = if outline is some(found) {
    found.projects.map(part => Text(part.text()))
  } else {
    find_parts(text)
  }

  sound = parts.filter_map(part => json.try_decode<Project>(part))
  afresh =
    first_visit().projects.filter(each => not sound.any(other => other.starter == each.starter))

  // With no outline, there's no telling where the damage ends.
  unread: List<Text> = if outline is none or sound.is_empty() {
    [text]
  } else {
    parts.filter(part => json.try_decode<Project>(part) is none)
  }

  Saved {
    projects: (afresh + sound).sorted_by(project => project.id),
    next_id: outline?.next_id else 0,
    damaged: (outline?.damaged else []) + unread,
  }
}

// Each exploration's text begins like this. It can't occur in a name or a note, whose quotes are
// escaped.
const project_start = `{"id":`

// What may be explorations, in text that isn't even JSON. A sound one is followed by something that
// doesn't belong to it, so it ends at the first error.
fn find_parts(text: Str) -> List<Text> {
  text.split_text(project_start).list()[1..].map(rest => {
    part = project_start + rest
    Text(part.first_bytes(json.find_error(part, false)?.offset else part.size))
  })
}

data Titled is Json { title: Text }

// The title of a damaged exploration, if that much can be read.
pub fn title_in(damaged: Str) -> Text? { json.try_decode<Titled>(damaged)?.title }
