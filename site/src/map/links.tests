import ../rules/samples { Move, after, explore }

fn drawn(exploration: Exploration) -> List<Text> {
  links(exploration).map(link => {
    (upper, lower) =
      (exploration.vocabulary.name(link.upper), exploration.vocabulary.name(link.lower))
    back = if link.up is some(up) { ", back {up.name}" } else { "" }
    "{upper}>{lower} {link.down?.name else "none"}{back}"
  })
}

test "a chain has no shortcuts" {
  expect drawn(explore(3, "abc bc c -")) == ["a>b conjectured", "b>c conjectured"]
  expect drawn(explore(3, "abc bc c -", theorems: "a>c a>b b>c")) == ["a>b proved", "b>c proved"]
}

test "a shortcut is drawn if it's proved or open, and the chain isn't" {
  expect drawn(explore(3, "abc bc c -", theorems: "a>c a>b"))
    == ["a>b proved", "a>c proved", "b>c conjectured"]
  expect drawn(explore(3, "abc bc c -", left_open: "a>c")).has("a>c open")
}

test "properties that may be equivalent have an arrow each way" {
  expect drawn(explore(2, "ab -", theorems: "b>a")) == ["b>a proved, back conjectured"]
}

test "a property that no example has is conjectured to force nothing" {
  expect drawn(explore(2, "a -")).is_empty()
}

test "arrows that go round in a circle are all drawn, and one of them points up" {
  expect drawn(explore(3, "abc a?b b?c c?a"))
    == ["a>b conjectured", "a>c none, back conjectured", "b>c conjectured"]
}

test "an arrow is only left out if those that are drawn lead the same way" (moves: List<Move>) {
  exploration = after(moves)
  var reached = Set<(Property, Property)>()
  for link in links(exploration) {
    if link.down is not none { reached.add((link.upper, link.lower)) }
    if link.up is not none { reached.add((link.lower, link.upper)) }
  }

  for middle in 0..5 {
    for from in 0..5 {
      for to in 0..5 {
        if reached.has((from, middle)) and reached.has((middle, to)) { reached.add((from, to)) }
      }
    }
  }

  for pair, _ in Arrows(exploration).standings { expect reached.has(pair) }
}

test "a shortcut down is left out even if the arrow back up is needed" {
  expect drawn(explore(3, "abc b?c -"))
    == ["a>b conjectured", "a>c none, back conjectured", "b>c conjectured, back conjectured"]
}
