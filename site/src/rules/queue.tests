import ./samples { example, explore, having, statement, statements }

test "the most general question comes first, and then the one that concludes the most" {
  expect questions(explore(3, "abc bc c -")) == statements("b>c a>b a>c")
}

test "an example only supports a statement if it's known to have the conclusion too" {
  // Three examples are known to be a, but two of them may not be b.
  expect questions(explore(4, "abcd a?b ad?b cd bd"))
      .filter(each => statements("a>b c>d").has(each))
    == statements("c>d a>b")
}

test "proofs take their consequences off the queue" {
  expect questions(explore(3, "abc bc c -", theorems: "b>c a>b")).is_empty()
}

test "what would follow from an open question is still asked" {
  exploration = explore(3, "abc bc c -", theorems: "a>b", left_open: "b>c")
  expect questions(exploration) == statements("a>c")
  expect open_questions(exploration) == statements("b>c")
  expect would_follow_from(exploration, statement("a>c")) == statements("b>c")
  expect would_follow_from(exploration, statement("b>c")).is_empty()
}

test "a counterexample replaces a question with weaker ones" {
  var exploration = explore(3, "abc bc c -")
  exploration.refute(statement("a>b"), example("a"))
  expect questions(exploration) == statements("b>c ac>b")
}

test "an open question that gets settled is no longer open" {
  var exploration = explore(3, "abc bc c -", theorems: "a>b b>c", left_open: "a>c")
  expect open_questions(exploration).is_empty()
}

// The model of the next test knows every object that there is, as a bit mask of five properties.
type Object = u16 where it < 32

fn is_counterexample(object: u16, statement: Statement) -> Bool {
  has_premises = statement.premises.bits & ~object == 0
  match statement.conclusion {
    :has(property) => has_premises and (object >> property) & 1 == 0
    :impossible => has_premises
  }
}

test "a researcher who knows the truth ends with all of it" (world: List<Object>) {
  var exploration = explore(5, "")
  while questions(exploration).first() is some(question) {
    if world.first_where(object => is_counterexample(object, question)) is some(bits) {
      exploration.refute(question, having("{bits}", PropertySet { bits }))
    } else {
      exploration.accept(question)
    }
  }

  for bits in 0..32 {
    for conclusion in statements(">a >b >c >d >e >").map(each => each.conclusion) {
      statement = Statement { premises: PropertySet { bits: u16(bits) }, conclusion }
      is_false = world.any(object => is_counterexample(object, statement))
      expect exploration.verdict(statement) == if is_false { :refuted } else { :proved }
    }
  }
}

test "a question that's taken up goes first, unless it's settled" {
  exploration = explore(3, "abc bc c -")
  expect agenda(exploration, statement("a>c")) == statements("a>c b>c a>b")
  expect agenda(exploration, statement("ab>c")) == statements("ab>c b>c a>b a>c")
  expect agenda(exploration, statement("c>a")) == statements("b>c a>b a>c")
}

test "an open question is only asked again while it's taken up" {
  exploration = explore(3, "abc bc c -", left_open: "b>c a>c")
  expect agenda(exploration, none) == statements("a>b")
  expect agenda(exploration, statement("a>c")) == statements("a>c a>b")
}
