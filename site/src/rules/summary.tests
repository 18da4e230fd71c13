import ./samples { Move, after, letters, rows, statement, statements }

test "a theorem that later ones imply is left out" {
  expect essential_theorems(statements("a>c ad>b a>b b>c")) == statements("a>b b>c")
}

test "an example is left out if it's a repeat, or just what others have in common" {
  expect essential_examples(rows("a ab ac ba abc")) == rows("ab ac abc")
}

test "each separating example comes with what it separates" {
  found = separations(rows("a ab ac abc"), letters("abc"))
  expect found.map(each => each.row.example.name) == ["ab", "ac", "abc"]
  expect found.map(each => each.refutes) == statements(">c >b bc>")
}

test "a separating example is described only by what's known of it" {
  found = separations(rows("abc a?b - ?abc"), letters("abc"))
  expect found.map(each => each.row.example.name) == ["abc", "a?b", "-"]
  expect found[1].refutes == statement("a>c")
}

test "a separating example is the only one listed that refutes its statement" (moves: List<Move>) {
  found = separations(after(moves).rows(), letters("abcde"))
  for each in found {
    expect found.filter(other => other.row.cells.refutes(each.refutes)) == [each]
  }
}

test "statements are grouped by their premises" {
  expect by_premises(statements("a>b c>d a>c")).values()
    == [statements("a>b a>c"), [statement("c>d")]]
}

test "a theorem that a file has twice is listed once" {
  expect essential_theorems(statements("a>b b>c a>b")) == statements("a>b b>c")
}
