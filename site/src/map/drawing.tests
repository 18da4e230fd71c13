import ../rules/exploration { Verdict }
import ../rules/samples { Move, after, explore, statement }

test "each arrow runs from the edge of its premise's box to the edge of its conclusion's" {
  // The boxes are 33.6 wide. That of b is from 0 to 30 down, and that of a from 58 to 88.
  drawing = draw(explore(2, "ab -", theorems: "b>a"))
  expect drawing.nodes.map(node => (node.label, node.center.y)) == [("a", 73.0), ("b", 15.0)]
  [down, up] = drawing.arrows else panic("there's an arrow each way")
  expect (down.from, down.to, down.standing) == ("b", "a", :proved)
  expect down.shaft() == "M9.8 30.0C9.8 40.5 9.8 40.5 9.8 51.0"
    and down.head() == "M5.3 51.0h9l-4.5 7.0z"
  expect (up.from, up.to, up.standing) == ("a", "b", :conjectured)
  expect up.shaft() == "M23.8 58.0C23.8 47.5 23.8 47.5 23.8 37.0"
    and up.head() == "M19.3 37.0h9l-4.5 -7.0z"
}

expect clipped("é".repeat(25)) == "é".repeat(23) + "…"

test "each arrow tells the truth, whatever has been answered" (moves: List<Move>) {
  exploration = after(moves)
  for arrow in draw(exploration).arrows {
    expected = if arrow.standing == :proved { Verdict.proved } else { :unsettled }
    expect exploration.verdict(statement("{arrow.from}>{arrow.to}")) == expected
  }
}
