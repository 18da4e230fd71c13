import ./samples { Move, after, explore, small_statements }

test "two properties make eight statements" {
  // The proved one is "a>b", and the unsettled one is ">b".
  expect tally(explore(2, "ab b", theorems: "a>b")) == Tally { proved: 1, refuted: 6, unsettled: 1 }
}

test "the tally agrees with a verdict on each statement" (moves: List<Move>) {
  exploration = after(moves)
  verdicts = small_statements().map(statement => exploration.verdict(statement))
  expect tally(exploration) == Tally {
    proved: verdicts.count(verdict => verdict == :proved),
    refuted: verdicts.count(verdict => verdict == :refuted),
    unsettled: verdicts.count(verdict => verdict == :unsettled),
  }
}

test "the properties that are counted needn't be the first few" {
  var exploration = explore(16, "cp p", theorems: "c>p")
  for property in 0..15 {
    if property != 2 { exploration.remove_property(property) }
  }

  expect tally(exploration) == Tally { proved: 1, refuted: 6, unsettled: 1 }
}
