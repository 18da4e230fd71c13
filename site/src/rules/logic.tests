import ./samples { letters, statement, statements }

test "an object breaks a statement if it has every premise and lacks the conclusion" {
  expect breaks(letters("abd"), statement("ab>c"))
  expect not breaks(letters("abc"), statement("ab>c"))
  expect not breaks(letters("ad"), statement("ab>c"))
  expect breaks(letters(""), statement(">a"))
  expect breaks(letters("abc"), statement("ab>"))
}

test "theorems chain, whatever order they are in" {
  chain = statements("cd>p b>c a>b")
  expect closure(chain, letters("ad")) == letters("abcdp")
  expect follows(chain, statement("ad>p"))
  expect not follows(chain, statement("a>p"))
  expect not follows(chain, statement("b>a"))
}

test "anything follows from premises that can't be met" {
  expect follows(statements("bc> a>b"), statement("ac>d"))
  expect follows(statements("bc> a>b"), statement("ac>"))
  expect not follows(statements("bc> a>b"), statement("a>"))
}

expect follows([], statement("ab>a"))
