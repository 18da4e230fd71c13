import ./samples { Move, after, letters, rows, statements, small_statements }

test "only the strongest statements that the examples obey are conjectures" {
  // The examples also obey "ac>b", which is just a case of "a>b".
  expect conjectures(rows("abc ab bc b c"), letters("abc")) == statements("a>b")
  expect conjectures(rows("abc a b c"), letters("abc")) == statements("ab>c ac>b bc>a")
}

test "what every example has needs no premise" {
  expect conjectures(rows("ab a"), letters("ab")) == statements(">a")
}

test "premises that no example meets are conjectured to be impossible" {
  expect conjectures(rows("ac bc a b"), letters("abc")) == statements("ab>")
  expect conjectures([], letters("abc")) == statements(">")
}

test "the properties needn't be the first few" {
  expect conjectures(rows("cp p -"), letters("cp")) == statements("c>p")
}

test "a premise that's unknown in an example isn't spare" {
  // Nothing refutes "a>b", and yet "a>c" is refuted where "ab>c" isn't.
  expect conjectures(rows("abc a?b b c"), letters("abc")) == statements("a>b ab>c bc>a")
}

test "the search misses no conjecture" (moves: List<Move>) {
  table = after(moves).rows()
  found = conjectures(table, letters("abcde"))
  for each in small_statements() { expect found.has(each) == is_conjecture(table, each) }
}

expect conjectures(rows("ab a b"), letters("ab")).is_empty()
