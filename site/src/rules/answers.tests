import ./samples { letter, letters, statement, statements }

// A letter for each of the first five properties: y for yes, n for no, and ? for unknown.
fn shown(answers: Answers, theorems: Str) -> Text {
  var text = ""
  for property in 0..5 {
    text.add(match answers.answer(statements(theorems), property) {
      some(has) => if has { "y" } else { "n" }
      none => "?"
    })
  }

  text
}

test "theorems decide properties both forward and backward" {
  expect shown(Answers.breaking(statement("a>d")), "a>b bc>d") == "yynn?"
}

test "a property that would be impossible is ruled out" {
  expect shown(Answers { has: letters("a") }, "a>b be>") == "yy??n"
}

test "filling in puts in what's forced, and leaves unknown what could go either way" {
  answers = Answers.breaking(statement("a>d")).filled_in(statements("a>b bc>d"))
  expect shown(answers, "") == "yynn?"
  expect shown(Answers { lacks: letters("c") }.filled_in(statements("ab>c")), "") == "??n??"
}

test "a missing answer neither gives a premise nor denies a conclusion" {
  answers = Answers { has: letters("a"), lacks: letters("c") }
  expect statements("a>c a>b b>c ab>c >c a> ab> c>").filter(each => answers.refutes(each))
    == statements("a>c >c a>")
}

test "impossible answers decide nothing more" {
  expect shown(Answers.breaking(statement("a>b")), "a>b a>c") == "yn???"
}

test "a choice can be changed or taken back" {
  answers = Answers {}.choosing(letter('a'), true).choosing(letter('b'), true)
  expect shown(answers.choosing(letter('a'), false).choosing(letter('b'), none), "") == "n????"
}

test "the objections are just the theorems that are needed" {
  expect Answers.breaking(statement("a>c")).objections(statements("a>d a>b e>c b>c"))
    == statements("a>b b>c")
  expect Answers.breaking(statement("a>e")).objections(statements("a>b b>c")).is_empty()
}

test "no to the rest answers just the columns that the theorems leave unknown" {
  (theorems, columns) = (statements("a>b cd>"), letters("abcd").members())
  answers = Answers { has: letters("a") }
  expect answers.unknown(theorems, columns) == letters("cd").members()
  expect answers.choosing(letter('c'), true).unknown(theorems, columns).is_empty()

  denied = answers.denying_the_rest(theorems, columns)
  expect denied == Answers { has: letters("a"), lacks: letters("cd") }
  expect not denied.choosing(letter('b'), false).is_possible(theorems)
}
