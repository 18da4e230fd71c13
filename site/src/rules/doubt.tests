import ./samples { letter, letters, rules }

fn row(has: Str, filled_in: Str) -> Example {
  Example { name: has, properties: letters(has), filled_in: letters(filled_in) }
}

test "a filled-in cell is in doubt unless it's forced, forward or backward" {
  expect doubts(row("abc", "bc"), rules("a>b b>c")).is_empty()
  expect doubts(row("abc", "bc"), rules("a>b")) == letters("c")
  expect doubts(row("", "ab"), rules("b>c")) == letters("a")
  expect doubts(row("a", "b"), rules("ab>")).is_empty()
}

test "cells in doubt don't vouch for each other" {
  expect doubts(row("abc", "bc"), rules("b>c c>b")) == letters("bc")
}

test "removing a property leaves a cell in doubt if it was" {
  expect without_cell(row("abc", "bc"), letter('a'), rules("a>b"), []).filled_in == letters("c")
}

test "of two cells that force each other, the one that came from the removed property is kept" {
  (direct, other) = each(("b", "c"), ("c", "b"))
  both_ways = rules("b>c c>b")
  rest = without_cell(row("abc", "bc"), letter('a'), both_ways + rules("a>{direct}"), both_ways)
  expect rest.filled_in == letters(other)
}
