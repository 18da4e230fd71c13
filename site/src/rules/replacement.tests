import ./samples { letter, statements }

fn without_b(text: Str) -> List<Statement> { theorems_without(statements(text), letter('b')) }

test "each way into the property is joined to each way out, after the theorems that stay" {
  expect without_b("a>b b>d c>b be> d>f") == statements("d>f a>d ae> c>d ce>")
}

test "a new theorem is left out if it's trivial, a repeat, or follows from the others" {
  expect without_b("a>b b>a") == []
  expect without_b("a>b b>c a>c") == statements("a>c")
  expect without_b("a>b bc>d abc>d") == statements("ac>d")
  expect without_b("ad>b a>b b>c") == statements("a>c")
  expect without_b("a>b b>d b>c c>d") == statements("c>d a>c")
}

test "a theorem that stays is kept even if it follows from a new one" {
  expect without_b("ad>c a>b b>c") == statements("ad>c a>c")
}

test "a trivial theorem in a file that was edited by hand leads nowhere" {
  expect without_b("ab>b b>c a>b") == statements("a>c")
}
