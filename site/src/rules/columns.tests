import ./cells { shown }
import ./samples { example, letter, statements }

test "removing a property leaves a cell unknown if it was" {
  expect shown(without_cell(example("a?bc"), letter('a'), statements("a>b"), []), "") == "ny?n"
}

test "of two cells that force each other, the one that came from the removed property is kept" {
  (direct, expected) = each(("b", "nyYn"), ("c", "nYyn"))
  both_ways = statements("b>c c>b")
  rest = without_cell(example("a?bc"), letter('a'), both_ways + statements("a>{direct}"), both_ways)
  expect shown(rest, "b>c c>b") == expected
}
