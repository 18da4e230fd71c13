import ./samples { example, statements }

// The first four cells, with y and n for the example's own, Y and N for filled-in ones, and ?.
pub fn shown(example: Example, theorems: Str) -> Text {
  cells = example.row(statements(theorems)).cells
  List
    .filled_by(4, cell => {
      answer = cells.choice(cell) else return "?"
      word = if answer { "y" } else { "n" }
      if example.not_own.has(cell) { word.upper_ascii() } else { Text(word) }
    })
    .join("")
}

test "a cell that isn't the example's own is unknown unless it's forced, forward or backward" {
  expect shown(example("a?bc"), "a>b b>c") == "yYYn"
  expect shown(example("a?bc"), "a>b") == "yY?n"
  expect shown(example("?ab"), "b>c") == "?Nnn"
  expect shown(example("a?b"), "ab>") == "yNnn"
}

test "what older work has in such a cell counts for nothing" {
  expect shown(example("abc?bc"), "b>c c>b") == "y??n"
  expect shown(example("ab?b"), "b>c") == "yNnn"
}
