import ./rules/samples { explore, statement }

// The middle one's title and note look like the text around an exploration.
fn three_of_my_own() -> List<Project> {
  var tricky = explore(2, "ab")
  tricky.write_note(statement("a>b"), `"}},{"id":4,"title":"\`)
  [
    Project { id: 3, title: "First", exploration: explore(2, "ab b", theorems: "a>b") },
    Project { id: 4, title: `],"next_id":9}{`, exploration: tricky },
    Project { id: 5, title: "Last", exploration: explore(1, "a", left_open: ">a") },
  ]
}

table Harm  | put_in: Str {
  dropped   | ""
  quote     | `"`
  backslash | `\`
  opening   | "\{"
  closing   | "}"
  end       | "]"
  comma     | ","
  three     | "3"
  five      | "5"
  letter    | "x"
}

fn is_among(project: Project, others: [Project]) -> Bool {
  others.any(other => other == Project { ..project, id: other.id })
}

test "damage to any one character costs no exploration but the one that it's in" {
  set_time_limit(120s)
  (harm, overwrites) = (each(Harm.all), each(0, 1))
  mine = three_of_my_own()
  text = json.encode(Saved { projects: mine, next_id: 6 })
  for at in 0..text.size {
    damaged = "{text[..at]}{harm.put_in}{text[at + overwrites..]}"
    found = read_saved(damaged) else panic("something is always read")
    expect Set.of(found.projects.map(project => project.id)).size == found.projects.size
    for project in mine {
      expect is_among(project, found.projects) or not damaged.contains(json.encode(project))
    }

    // If one has gone, its text is set aside just as it was, and all of that outlasts a save.
    if found.projects.count(project => project.starter is none) < mine.size {
      [aside] = found.damaged else panic("one text is set aside")
      expect damaged.contains(aside) and json.try_decode<Project>(aside) is none
      expect aside == damaged or aside.size > 100
    }

    if at % 20 == 0 { expect read_saved(json.encode(found)) == found }
  }
}

test "text that's cut short costs only the explorations that were cut" {
  mine = three_of_my_own()
  text = json.encode(Saved { projects: mine, next_id: 6 })
  for size in 0..text.size {
    found = read_saved(text[..size]) else panic("something is always read")
    for project in mine {
      expect found.projects.has(project) == text[..size].contains(json.encode(project))
    }
  }
}
