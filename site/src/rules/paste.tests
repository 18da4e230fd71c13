import ./samples { example, examples, explore, letters, statement, statements }

// A pasted row, whose cells are written as a sample example's name is.
fn row(name: Str, cells: Str) -> Example { example(cells, name: name) }

test "new names go at the end in the paste's order, and the others keep their places" {
  var exploration = explore(3, "abc a?b -")
  pasted = [example("c?a"), row("-", "a?bc"), row("a?b", "b?ac"), example("b")]
  expect exploration.preview(pasted) == Preview {
    added: ["c?a", "b"],
    updated: ["a?b", "-"],
    reversals: [Reversal { name: "-", to: Answers { has: letters("a") } }],
  }

  exploration.paste(pasted)
  expect exploration.examples
    == [example("abc"), row("a?b", "ab"), row("-", "a")] + examples("c?a b")
}

test "an example keeps its description, and each cell that its row doesn't answer" {
  before = example("ab?de", note: "An old friend")
  expect updated(before, row(before.name, "c?ae"))
    == example("ac?e", name: before.name, note: before.note)
}

test "answering a filled-in cell updates its example, and reverses no own answer" {
  exploration = explore(2, "a?b", theorems: "a>b")
  expect exploration.preview([row("a?b", "b?a")]) == Preview { updated: ["a?b"] }
  expect exploration.preview([row("a?b", "-")]).reversals
    == [Reversal { name: "a?b", to: Answers { lacks: letters("a") } }]
}

test "a paste with no new answer changes nothing, whatever older work has in other cells" {
  var exploration = explore(3, "ab?b c")
  pasted = [row("c", "?abc"), row("ab?b", "a?b")]
  expect exploration.preview(pasted).changes_nothing()
  exploration.paste(pasted)
  expect exploration == explore(3, "ab?b c")
}

test "a row has to obey the theorems together with the answers that its example keeps" {
  var exploration = explore(3, "a?bc", theorems: "a>b b>c")
  expect exploration.paste([row("a?bc", "?ab")]) fails :pasted_row_breaks("a?bc", [_, _])
  exploration.paste([row("a?bc", "?b")])
  expect exploration.verdict(statement(">b")) == :refuted
}

test "one bad row stops the whole paste" {
  var exploration = explore(2, "ab", theorems: "a>b")
  sound = [example("b"), row("ab", "-")]
  expect exploration.paste(sound + [example("a")]) fails :pasted_row_breaks("a", [_])
  expect exploration.paste(sound + [example("b")]) fails :pasted_twice("b")
  expect exploration.paste(sound + [row("ab", "-")]) fails :pasted_twice("ab")
  expect exploration.paste(sound + [example("?c")]) fails :unknown_property
  expect exploration.paste(sound + [row(" ", "b")]) fails :no_name
  expect exploration == explore(2, "ab", theorems: "a>b")
}
