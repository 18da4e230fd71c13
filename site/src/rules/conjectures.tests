import ./samples { examples, letters, rules }

test "only the strongest statements that the examples obey are conjectures" {
  // The examples also obey "ac>b", which is just a case of "a>b".
  expect conjectures(examples("abc ab bc b c"), letters("abc")) == rules("a>b")
  expect conjectures(examples("abc a b c"), letters("abc")) == rules("ab>c ac>b bc>a")
}

test "what every example has needs no premise" {
  expect conjectures(examples("ab a"), letters("ab")) == rules(">a")
}

test "premises that no example meets are conjectured to be impossible" {
  expect conjectures(examples("ac bc a b"), letters("abc")) == rules("ab>")
  expect conjectures([], letters("abc")) == rules(">")
}

test "the properties needn't be the first few" {
  expect conjectures(examples("cp p -"), letters("cp")) == rules("c>p")
}

expect conjectures(examples("ab a b"), letters("ab")).is_empty()
