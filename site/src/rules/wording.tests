import ./samples { statement }
import ./vocabulary { tidy_name, tidy_noun }

const rings = Vocabulary("ring", ["local", "a domain", "has a unit", "an algebra"])

test "a statement reads as a sentence" {
  expect sentence(rings, statement("a>b")) == "Every ring that is local is a domain."
  expect sentence(rings, statement("abd>c"))
    == "Every ring that is local, a domain and an algebra has a unit."
  expect sentence(rings, statement("cd>a"))
    == "Every ring that has a unit and is an algebra is local."
  expect sentence(rings, statement(">a")) == "Every ring is local."
  expect sentence(rings, statement("ab>")) == "No ring is local and a domain."
  expect sentence(rings, statement(">")) == "There is no ring at all."
}

test "a formula leaves out the articles" {
  expect formula(rings, statement("ab>d")) == "local + domain ⇒ algebra"
  expect formula(rings, statement(">c")) == "any ring ⇒ has a unit"
  expect formula(rings, statement("a>")) == "local ⇒ impossible"
}

test "a counterexample is described by what it has and what it lacks" {
  expect counterexample_predicate(rings, statement("a>b")) == "is local, but is not a domain"
  expect counterexample_predicate(rings, statement(">c")) == "does not have a unit"
  expect counterexample_predicate(rings, statement("ab>")) == "is local and a domain"
  expect counterexample_predicate(rings, statement(">")) == "exists"
}

test "theorems are cited by their place in the list" {
  theorems = [statement("a>b"), statement("b>c"), statement("c>d")]
  expect citation(theorems, [statement("b>c")]) == "Theorem 2"
  expect citation(theorems, [statement("a>b"), statement("c>d")]) == "Theorems 1 and 3"
}

expect in_brief(["a", "b", "c", "d", "e", "f", "g"]) == "a, b, c, d, e, f and g"
expect in_brief(["a", "b", "c", "d", "e", "f", "g", "h"]) == "a, b, c, d, e, f and 2 others"

// A word that's all in capitals may be initials, so it doesn't count as a verb.
test "a sentence has one verb for a property, whether or not one was typed" {
  for (verb, expected) in [("", "is"), ("is ", "is"), ("has ", "has")] {
    for typed in [verb, verb.replace("i", "I").replace("h", "H")] {
      vocabulary = Vocabulary("ring", [tidy_name(" {typed}Zariski ")])
      expect sentence(vocabulary, statement(">a")) == "Every ring {expected} Zariski."
    }
  }
}

// The second é is two characters, and so is the Hindi syllable.
const word_pieces: List<Text> = [
  "a",
  "b",
  "Z",
  "é",
  "e\u{301}",
  "π",
  "Ж",
  "群",
  "मू",
  "2",
  " ",
  "\u{a0}",
  "-",
  "‐",
  "'",
  "’",
]

const symbols: List<Text> = [
  "=", "*", "+", "−", "∈", "≠", "<", "(", "|", "/", "^", "_", ",", ".", "·", "²", "′", "∘",
]

test "a name is shown whole, unless it's an article and then just words" (picks: List<u8>, at: u8) {
  words = ["x"] + picks.map(pick => word_pieces[pick % word_pieces.size])
  place = at % (words.size + 1)
  for article in ["a ", "an "] {
    expect_shown_as(article + words.join(""), words.join(""))
    for symbol in symbols {
      name = article + (words[..place] + [symbol] + words[place..]).join("")
      expect_shown_as(name, name)
    }
  }
}

// It's also known by that heading, so that two names clash only if they'd be shown alike.
fn expect_shown_as(name: Str, heading: Str) {
  vocabulary = Vocabulary("ring", [name])
  expect formula(vocabulary, statement("a>a")) == "{heading} ⇒ {heading}"
  expect (vocabulary.find(name.cut(' ').1 else "") is none) == (heading == name)
}

expect tidy_noun("a C*-algebra") == "C*-algebra"
