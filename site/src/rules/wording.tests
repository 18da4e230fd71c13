import ./samples { rule }
import ./vocabulary { tidy_name, tidy_noun }

const rings = Vocabulary("ring", ["local", "a domain", "has a unit", "an algebra"])

test "a statement reads as a sentence" {
  expect sentence(rings, rule("a>b")) == "Every ring that is local is a domain."
  expect sentence(rings, rule("abd>c"))
    == "Every ring that is local, a domain and an algebra has a unit."
  expect sentence(rings, rule("cd>a")) == "Every ring that has a unit and is an algebra is local."
  expect sentence(rings, rule(">a")) == "Every ring is local."
  expect sentence(rings, rule("ab>")) == "No ring is local and a domain."
  expect sentence(rings, rule(">")) == "There is no ring at all."
}

test "a formula leaves out the articles" {
  expect formula(rings, rule("ab>d")) == "local + domain ⇒ algebra"
  expect formula(rings, rule(">c")) == "any ring ⇒ has a unit"
  expect formula(rings, rule("a>")) == "local ⇒ impossible"
}

test "a counterexample is described by what it has and what it lacks" {
  expect counterexample_predicate(rings, rule("a>b")) == "is local, but is not a domain"
  expect counterexample_predicate(rings, rule(">c")) == "does not have a unit"
  expect counterexample_predicate(rings, rule("ab>")) == "is local and a domain"
  expect counterexample_predicate(rings, rule(">")) == "exists"
}

test "theorems are cited by their place among the theorems" {
  theorems = [rule("a>b"), rule("b>c"), rule("c>d")]
  expect citation(theorems, [rule("b>c")]) == "Theorem 2"
  expect citation(theorems, [rule("a>b"), rule("c>d")]) == "Theorems 1 and 3"
}

expect in_brief(["a", "b", "c", "d", "e", "f", "g"]) == "a, b, c, d, e, f and g"
expect in_brief(["a", "b", "c", "d", "e", "f", "g", "h"]) == "a, b, c, d, e, f and 2 others"

// A word that's all in capitals may be initials, so it doesn't count as a verb.
test "a sentence has one verb for a property, whether or not one was typed" {
  for (verb, expected) in [("", "is"), ("is ", "is"), ("has ", "has")] {
    for typed in [verb, verb.replace("i", "I").replace("h", "H")] {
      vocabulary = Vocabulary("ring", [tidy_name(" {typed}Zariski ")])
      expect sentence(vocabulary, rule(">a")) == "Every ring {expected} Zariski."
    }
  }
}

// The second é is two characters, and so is the Hindi syllable.
const word_pieces: List<Text> = [
  "a",
  "b",
  "Z",
  "é",
  "e\u{301}",
  "π",
  "Ж",
  "群",
  "मू",
  "2",
  " ",
  "\u{a0}",
  "-",
  "‐",
  "'",
  "’",
]

const symbols: List<Text> = [
  "=", "*", "+", "−", "∈", "≠", "<", "(", "|", "/", "^", "_", ",", ".", "·", "²", "′", "∘",
]

test "a name is shown whole, unless it's an article and then just words" (picks: List<u8>, at: u8) {
  words = ["x"] + picks.map(pick => word_pieces[pick % word_pieces.size])
  place = at % (words.size + 1)
  for article in ["a ", "an "] {
    expect_shown_as(article + words.join(""), words.join(""))
    for symbol in symbols {
      name = article + (words[..place] + [symbol] + words[place..]).join("")
      expect_shown_as(name, name)
    }
  }
}

// It's also known by that heading, so that two names clash only if they'd be shown alike.
fn expect_shown_as(name: Str, heading: Str) {
  vocabulary = Vocabulary("ring", [name])
  expect formula(vocabulary, rule("a>a")) == "{heading} ⇒ {heading}"
  expect (vocabulary.find(name.cut(' ').1 else "") is none) == (heading == name)
}

expect tidy_noun("a C*-algebra") == "C*-algebra"
