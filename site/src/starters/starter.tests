import ../rules/logic { breaks }
import ../rules/queue { questions }
import ../rules/samples { letters, statement }
import ../rules/wording { formula }

// Refutes what the shelf can, accepts the rest, and returns what was accepted.
fn play(starter: Starter) -> List<Text> {
  shelf = starter.subject().on_shelf.map(entry => entry.example())
  var exploration = starter.exploration()
  while questions(exploration).first() is some(question) {
    if shelf.first_where(example => breaks(example.own_answers().has, question)) is some(found) {
      exploration.refute(question, found)
    } else {
      exploration.accept(question)
    }
  }

  exploration.theorems.map(statement => formula(exploration.vocabulary, statement))
}

test "each entry has a mark for each property" (starter: Starter) {
  subject = starter.subject()
  for entry in subject.in_table + subject.on_shelf { expect entry.marks.size == subject.names.size }
}

test "what the shelf of groups can't refute is in the textbooks" {
  expect play(:groups) == [
    "metabelian ⇒ solvable",
    "supersolvable ⇒ solvable",
    "nilpotent ⇒ supersolvable",
    "p-group ⇒ nilpotent",
    "abelian ⇒ nilpotent",
    "abelian ⇒ metabelian",
    "cyclic ⇒ abelian",
    "solvable + simple ⇒ cyclic",
    "solvable + simple ⇒ p-group",
    "solvable + perfect ⇒ impossible",
  ]
}

test "what the shelf of rings can't refute is in the textbooks" {
  expect play(:rings) == [
    "UFD ⇒ domain",
    "Dedekind ⇒ domain",
    "Dedekind ⇒ Noetherian",
    "Artinian ⇒ Noetherian",
    "Euclidean ⇒ PID",
    "PID ⇒ Dedekind",
    "PID ⇒ UFD",
    "UFD + Dedekind ⇒ PID",
    "Dedekind + local ⇒ Euclidean",
    "field ⇒ Euclidean",
    "field ⇒ Artinian",
    "field ⇒ local",
    "domain + Artinian ⇒ field",
  ]
}

test "what the shelf of numbers can't refute is true, unless an odd number is perfect" {
  expect play(:numbers) == [
    "prime ⇒ squarefree",
    "square ⇒ sum of two squares",
    "perfect ⇒ triangular",
    "perfect ⇒ even",
    "squarefree + square ⇒ odd",
    "squarefree + square ⇒ triangular",
    "prime + triangular ⇒ odd",
    "even + prime ⇒ sum of two squares",
    "even + odd ⇒ impossible",
    "sum of two squares + perfect ⇒ impossible",
    "prime + square ⇒ impossible",
    "prime + sum of two squares + triangular ⇒ impossible",
  ]
}

fn marks_of(n: Int) -> Text {
  up_to_n = List.filled_by(n + 1, i => i)
  divisors = up_to_n.filter(d => d > 0 and n % d == 0)
  roots = up_to_n.filter(k => k * k <= n)
  facts = [
    n % 2 == 0,
    n % 2 == 1,
    divisors.size == 2,
    not divisors.any(d => d > 1 and n % (d * d) == 0),
    roots.any(k => k * k == n),
    roots.any(a => roots.any(b => a * a + b * b == n)),
    up_to_n.any(k => k * (k + 1) == 2 * n),
    divisors.sum() == 2 * n,
  ]

  facts.map(fact => if fact { "x" } else { "." }).join("")
}

test "the marks of the numbers agree with arithmetic" {
  for entry in numbers.subject.in_table + numbers.subject.on_shelf {
    expect entry.marks == marks_of(entry.name.to_int() else panic("it's a number"))
  }
}

test "a hint says nothing about a property that the shelf doesn't know" {
  vocabulary = Vocabulary("group", ["solvable", "Hamiltonian", "metabelian"])
  hint = Starter.groups.hint(vocabulary, statement("a>c")) else panic("S₄ is on the shelf")
  expect hint.name == "S₄" and hint.answers == Answers { has: letters("a"), lacks: letters("c") }
  expect Starter.groups.hint(vocabulary, statement("a>b")) is none
}
