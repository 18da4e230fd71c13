import ./queue { open_questions }
import ./samples { example, explore, having, statement, statements, small_statements }

type Object = u16 where it < 32

// This researcher knows every object that there is, but leaves open whatever has a doubted premise.
fn reply(world: [Object], doubted: PropertySet, question: Statement) -> Reply {
  if question.premises.overlaps(doubted) { return :left_open }
  bits = world.first_where(bits => breaks(PropertySet { bits }, question)) else return :proved
  :counterexample(having("{bits}", PropertySet { bits }))
}

test "a session with open questions ends, and gets nothing wrong" (
  world: List<Object>,
  doubts: Object,
) {
  doubted = PropertySet { bits: doubts }
  var exploration = explore(5, "")
  answer_all(edit exploration, question => reply(world, doubted, question))
  for statement in small_statements() {
    is_false = world.any(bits => breaks(PropertySet { bits }, statement))
    match exploration.verdict(statement) {
      :proved => expect not is_false
      :refuted => expect is_false
      :unsettled => expect statement.premises.overlaps(doubted)
    }
  }
}

// This one enters only the cells that refute the question, and picks a row if there's one to pick.
test "a session with unknown cells ends with all of the truth" (world: List<Object>) {
  var exploration = explore(5, "")
  while questions(exploration).first() is some(question) {
    bits = world.first_where(bits => breaks(PropertySet { bits }, question)) else {
      exploration.accept(question)
      continue
    }

    if exploration.example("{bits}") is not none {
      expect exploration.suspects(question).has("{bits}")
      answer(edit exploration, question, :picked("{bits}"))
    } else {
      known = exploration.vocabulary.known()
      exploration.refute(
        question,
        Example.answering("{bits}", "", Answers.breaking(question), known),
      )
    }
  }

  for statement in small_statements() {
    is_false = world.any(bits => breaks(PropertySet { bits }, statement))
    expect exploration.verdict(statement) == if is_false { :refuted } else { :proved }
  }
}

test "a session ends even if every question is left open" {
  var exploration = explore(3, "abc bc c -")
  answer_all(edit exploration, _ => :left_open)
  expect open_questions(exploration) == statements("b>c a>b a>c")
    and exploration.theorems.is_empty()
}

test "a counterexample that's refused leaves its question in the queue" {
  var exploration = explore(3, "abc bc c -")
  expect answer_all(
    edit exploration,
    _ => :counterexample(example("ac")),
  ) fails :obeys_the_statement
  expect questions(exploration).first() == statement("b>c")
}
