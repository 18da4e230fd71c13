import ./samples { letter, letters, statement, statements }

// A letter for each of the first five properties: y for yes, n for no, and ? for undecided.
fn answers(draft: Draft, theorems: Str) -> Text {
  var text = ""
  for property in 0..5 {
    text.add(match draft.answer(statements(theorems), property) {
      some(has) => if has { "y" } else { "n" }
      none => "?"
    })
  }

  text
}

test "theorems decide properties both forward and backward" {
  expect answers(Draft.breaking(statement("a>d")), "a>b bc>d") == "yynn?"
}

test "a property that would be impossible is ruled out" {
  expect answers(Draft { has: letters("a") }, "a>b be>") == "yy??n"
}

test "filling in puts in what's forced, and leaves blank what could go either way" {
  draft = Draft.breaking(statement("a>d")).filled_in(statements("a>b bc>d"))
  expect answers(draft, "") == "yynn?"
  expect answers(Draft { lacks: letters("c") }.filled_in(statements("ab>c")), "") == "??n??"
}

test "a blank neither gives a premise nor denies a conclusion" {
  draft = Draft { has: letters("a"), lacks: letters("c") }
  expect statements("a>c a>b b>c ab>c >c a> ab> c>").filter(each => draft.refutes(each))
    == statements("a>c >c a>")
}

test "an impossible draft decides nothing more" {
  expect answers(Draft.breaking(statement("a>b")), "a>b a>c") == "yn???"
}

test "a choice can be changed or taken back" {
  draft = Draft {}.choosing(letter('a'), true).choosing(letter('b'), true)
  expect answers(draft.choosing(letter('a'), false).choosing(letter('b'), none), "") == "n????"
}

test "the objections are just the theorems that are needed" {
  expect Draft.breaking(statement("a>c")).objections(statements("a>d a>b e>c b>c"))
    == statements("a>b b>c")
  expect Draft.breaking(statement("a>e")).objections(statements("a>b b>c")).is_empty()
}

test "no to the rest answers just the columns that the theorems leave undecided" {
  (theorems, columns) = (statements("a>b cd>"), letters("abcd").members())
  draft = Draft { has: letters("a") }
  expect draft.undecided(theorems, columns) == letters("cd").members()
  expect draft.choosing(letter('c'), true).undecided(theorems, columns).is_empty()

  denied = draft.denying_the_rest(theorems, columns)
  expect denied == Draft { has: letters("a"), lacks: letters("cd") }
  expect not denied.choosing(letter('b'), false).is_possible(theorems)
}
