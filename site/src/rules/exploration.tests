import ./samples { example, explore, rule }

test "a statement is proved, refuted or unsettled" {
  exploration = explore(4, "abcd c", accepted: "a>b b>c")
  expect exploration.verdict(rule("a>c")) == :proved
  expect exploration.verdict(rule("c>a")) == :refuted
  expect exploration.verdict(rule("a>d")) == :unsettled
}

test "an open question proves nothing" {
  exploration = explore(3, "abc", accepted: "b>c", left_open: "a>b")
  expect exploration.verdict(rule("a>b")) == :unsettled
  expect exploration.verdict(rule("a>c")) == :unsettled
}

test "only an unsettled statement can be accepted or left open" {
  var exploration = explore(3, "abc c", accepted: "a>b b>c")
  for text in ["a>c", "c>a", "a>d"] {
    expect exploration.accept(rule(text)) fails :not_in_question
    expect exploration.leave_open(rule(text)) fails :not_in_question
  }
}

test "a counterexample has to break the statement and obey what's accepted" {
  var exploration = explore(4, "abcd", accepted: "a>b")
  expect exploration.refute(rule("a>c"), example("abc")) fails :obeys_the_statement
  expect exploration.refute(rule("a>c"), example("b")) fails :obeys_the_statement
  expect exploration.refute(rule("a>c"), example("ad")) fails :breaks_accepted(_)
  exploration.refute(rule("a>c"), example("abd"))
  expect exploration.verdict(rule("ad>c")) == :refuted
}

test "a counterexample may break an open question" {
  var exploration = explore(3, "abc", left_open: "a>b")
  exploration.refute(rule("a>c"), example("a"))
  expect exploration.verdict(rule("a>b")) == :refuted
}

test "each example needs a name of its own" {
  var exploration = explore(2, "ab")
  expect exploration.add_example(Example { ..example("a"), name: " " }) fails :no_name
  expect exploration.add_example(Example { ..example("a"), name: "ab" }) fails :name_taken
}

test "withdrawing a theorem unsettles what followed from it" {
  var exploration = explore(3, "abc", accepted: "a>b b>c")
  exploration.withdraw(rule("a>b"))
  expect exploration.verdict(rule("a>c")) == :unsettled
  expect exploration.verdict(rule("b>c")) == :proved
}

test "a corrected example keeps its place, and has to obey what's accepted" {
  var exploration = explore(3, "ab c", accepted: "a>b")
  expect exploration.correct_example("ab", example("a")) fails :breaks_accepted(_)
  expect exploration.correct_example("ab", example("c")) fails :name_taken
  exploration.correct_example("ab", Example { ..example("abc"), name: "ab" })
  expect exploration.examples == [Example { ..example("abc"), name: "ab" }, example("c")]
  exploration.remove_example("ab")
  expect exploration.examples == [example("c")]
}
