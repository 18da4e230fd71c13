import ./samples { example, explore, letters, statement, statements }

test "a statement is proved, refuted or unsettled" {
  exploration = explore(4, "abcd c", theorems: "a>b b>c")
  expect exploration.verdict(statement("a>c")) == :proved
  expect exploration.verdict(statement("c>a")) == :refuted
  expect exploration.verdict(statement("a>d")) == :unsettled
}

test "an unknown cell settles nothing, until a theorem fills it in" {
  var exploration = explore(3, "abc a?b -", left_open: "b>c")
  expect statements("a>b b>c a>c").map(each => exploration.verdict(each))
    == [:unsettled, :unsettled, :refuted]
  exploration.accept(statement("a>b"))
  expect exploration.counterexamples(statement("b>c")) == ["a?b"]
  expect exploration.accept(statement("b>c")) fails :not_in_question
  exploration.withdraw(statement("a>b"))
  expect exploration.verdict(statement("b>c")) == :unsettled
}

test "an example that lacks some answers has to be one that can be completed" {
  var exploration = explore(3, "", theorems: "a>b b>c")
  expect exploration.add_example(example("a?b")) fails :breaks_theorems(_)
  expect exploration.refute(statement("c>a"), example("c?ab")) fails :obeys_the_statement
  exploration.refute(statement("c>a"), example("b?c"))
}

test "an open question proves nothing" {
  exploration = explore(3, "abc", theorems: "b>c", left_open: "a>b")
  expect exploration.verdict(statement("a>b")) == :unsettled
  expect exploration.verdict(statement("a>c")) == :unsettled
}

test "only an unsettled statement can be accepted or left open" {
  var exploration = explore(3, "abc c", theorems: "a>b b>c")
  for text in ["a>c", "c>a", "a>d"] {
    expect exploration.accept(statement(text)) fails :not_in_question
    expect exploration.leave_open(statement(text)) fails :not_in_question
  }
}

test "a counterexample has to break the statement and obey the theorems" {
  var exploration = explore(4, "abcd", theorems: "a>b")
  expect exploration.refute(statement("a>c"), example("abc")) fails :obeys_the_statement
  expect exploration.refute(statement("a>c"), example("b")) fails :obeys_the_statement
  expect exploration.refute(statement("a>c"), example("ad")) fails :breaks_theorems(_)
  exploration.refute(statement("a>c"), example("abd"))
  expect exploration.verdict(statement("ad>c")) == :refuted
}

test "a counterexample may break an open question" {
  var exploration = explore(3, "abc", left_open: "a>b")
  exploration.refute(statement("a>c"), example("a"))
  expect exploration.verdict(statement("a>b")) == :refuted
}

test "each example needs a name of its own" {
  var exploration = explore(2, "ab")
  expect exploration.add_example(example("a", name: " ")) fails :no_name
  expect exploration.add_example(example("a", name: "ab")) fails :name_taken
}

test "withdrawing a theorem unsettles what followed from it" {
  var exploration = explore(3, "abc", theorems: "a>b b>c")
  exploration.withdraw(statement("a>b"))
  expect exploration.verdict(statement("a>c")) == :unsettled
  expect exploration.verdict(statement("b>c")) == :proved
}

test "a corrected example keeps its place, and has to obey the theorems" {
  var exploration = explore(3, "ab c", theorems: "a>b")
  expect exploration.correct_example("ab", example("a")) fails :breaks_theorems(_)
  expect exploration.correct_example("ab", example("c")) fails :name_taken
  exploration.correct_example("ab", example("abc", name: "ab"))
  expect exploration.examples == [example("abc", name: "ab"), example("c")]
  exploration.remove_example("ab")
  expect exploration.examples == [example("c")]
}

test "a new property starts with nothing said about it, even in a removed one's place" {
  var exploration = explore(3, "abc c ac?b -", theorems: "a>b a>c", left_open: "b>a")
  exploration.remove_property(1)
  expect exploration.theorems == [statement("a>c")] and exploration.left_open.is_empty()
  expect exploration.add_property(
    "new",
    Map.of(["abc", "c", "ac?b"], name => (Text(name), name == "c")),
  ) == 1
  expect exploration.vocabulary.names.values() == ["a", "c", "new"]
  expect exploration.rows().map(row => row.cells.has)
    == ["ac", "bc", "ac", ""].map(each => letters(each))
  expect exploration.examples.map(each => each.not_own)
    == ["", "", "", "b"].map(each => letters(each))
}

test "each property needs a heading of its own, and there's room for sixteen" {
  var exploration = explore(15, "")
  expect exploration.add_property(" ", Map()) fails :no_name
  expect exploration.add_property("a b", Map()) fails :name_taken
  expect exploration.rename_property(0, "b") fails :name_taken
  exploration.rename_property(0, "an a")
  expect exploration.add_property("last", Map()) == 15
  expect exploration.add_property("extra", Map()) fails :too_many_properties
}

test "an answer keeps the open questions and the notes of the others" {
  var exploration = explore(4, "abcd")
  exploration.write_note(statement("a>b"), "Ask Emmy.")
  exploration.leave_open(statement("a>b"))
  exploration.write_note(statement("b>c"), "See Lang.")
  exploration.accept(statement("b>c"))
  exploration.refute(statement("c>d"), example("c"))
  exploration.write_note(statement("d>c"), "By induction.")
  exploration.accept(statement("d>c"))
  exploration.withdraw(statement("d>c"))
  expect exploration.left_open == [statement("a>b")] and exploration.theorems == [statement("b>c")]
  expect exploration.note(statement("a>b")) == "Ask Emmy."
  expect exploration.note(statement("b>c")) == "See Lang."
  expect exploration.note(statement("c>d")) == ""
}
