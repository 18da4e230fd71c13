import ./samples { letters, rule, rules }

test "an object breaks a statement if it has every premise and lacks the conclusion" {
  expect breaks(letters("abd"), rule("ab>c"))
  expect not breaks(letters("abc"), rule("ab>c"))
  expect not breaks(letters("ad"), rule("ab>c"))
  expect breaks(letters(""), rule(">a"))
  expect breaks(letters("abc"), rule("ab>"))
}

test "theorems chain, whatever order they are in" {
  chain = rules("cd>p b>c a>b")
  expect closure(chain, letters("ad")) == letters("abcdp")
  expect follows(chain, rule("ad>p"))
  expect not follows(chain, rule("a>p"))
  expect not follows(chain, rule("b>a"))
}

test "anything follows from premises that can't be met" {
  expect follows(rules("bc> a>b"), rule("ac>d"))
  expect follows(rules("bc> a>b"), rule("ac>"))
  expect not follows(rules("bc> a>b"), rule("a>"))
}

expect follows([], rule("ab>a"))
