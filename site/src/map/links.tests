import ../rules/samples { explore }

fn drawn(exploration: Exploration) -> List<Text> {
  links(exploration).map(link => {
    (upper, lower) =
      (exploration.vocabulary.name(link.upper), exploration.vocabulary.name(link.lower))
    back = if link.up is some(up) { ", back {up.name}" } else { "" }
    "{upper}>{lower} {link.down.name}{back}"
  })
}

test "a chain has no shortcuts" {
  expect drawn(explore(3, "abc bc c -")) == ["a>b conjectured", "b>c conjectured"]
  expect drawn(explore(3, "abc bc c -", accepted: "a>c a>b b>c")) == ["a>b proved", "b>c proved"]
}

test "a shortcut is drawn if it's proved or open, and the chain isn't" {
  expect drawn(explore(3, "abc bc c -", accepted: "a>c a>b"))
    == ["a>b proved", "a>c proved", "b>c conjectured"]
  expect drawn(explore(3, "abc bc c -", left_open: "a>c")).has("a>c open")
}

test "properties that may be equivalent have an arrow each way" {
  expect drawn(explore(2, "ab -", accepted: "b>a")) == ["b>a proved, back conjectured"]
}

test "a property that no example has is conjectured to force nothing" {
  expect drawn(explore(2, "a -")).is_empty()
}
