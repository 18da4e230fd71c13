// All that's kept in the browser, and how it's read back.
import json { Json }
import ./rules/exploration { Exploration }
import ./starters/starter { Starter }

pub data Project { key id: Int, title: Text, starter: Starter? = none, exploration: Exploration }
pub Project is Json

pub data Saved { projects: List<Project>, next_id: Int } where projects.size >= 1
pub Saved is Json

pub fn first_visit() -> Saved {
  var projects = List<Project>()
  for id, starter in Starter.all {
    projects.push(Project {
      id,
      title: starter.subject().title,
      starter,
      exploration: starter.exploration(),
    })
  }

  Saved { projects, next_id: projects.size }
}

pub fn read_saved(text: Str) -> Saved? { json.try_decode<Saved>(text) }
