// Puts statements into English, and into symbols. A property's name completes "it is …", as
// "abelian" and "a field" do, unless it begins with "has".
import ./logic { Conclusion, Statement }
import ./properties { Property, PropertySet }
import ./vocabulary { Vocabulary, without_article }

const most_listed = 6

pub type Role = plain | premise | conclusion

// A piece of a sentence. Its role lets the page color the properties.
pub data Phrase { text: Text, role: Role = :plain }

pub fn role_in(statement: Statement, property: Property) -> Role {
  if statement.premises.has(property) { return :premise }
  if statement.conclusion == :has(property) { :conclusion } else { :plain }
}

fn plain(text: Str) -> Phrase { Phrase { text } }

fn has_own_verb(name: Str) -> Bool { name.starts_with("has ") }

pub fn label(vocabulary: Vocabulary, property: Property) -> Text {
  without_article(vocabulary.name(property))
}

// What goes before an item in a list such as "a, b and c".
fn separator(at: Int, count: Int) -> Str {
  if at == 0 { "" } else if at == count - 1 { " and " } else { ", " }
}

pub fn in_prose(items: [Text]) -> Text {
  var text = ""
  for at, item in items { text.add("{separator(at, items.size)}{item}") }
  text
}

// The same, but a long list ends with "and 12 others".
pub fn in_brief(items: [Text]) -> Text {
  if items.size <= most_listed + 1 { return in_prose(items) }
  in_prose(items[..most_listed] + ["{items.size - most_listed} others"])
}

// Such as "is local and a domain", or "has a unit and is finite".
fn predicate(names: [Text], role: Role) -> List<Phrase> {
  var phrases = List<Phrase>()
  for at, name in names {
    needs_verb = not has_own_verb(name) and (at == 0 or has_own_verb(names[at - 1]))
    phrases.push(plain(separator(at, names.size) + if needs_verb { "is " } else { "" }))
    phrases.push(Phrase { text: name, role })
  }

  phrases
}

pub fn phrases(vocabulary: Vocabulary, statement: Statement) -> List<Phrase> {
  noun = vocabulary.noun
  premises =
    predicate(vocabulary.in_order(statement.premises).map(p => vocabulary.name(p)), :premise)
  :has(property) = statement.conclusion else {
    if premises.is_empty() { return [plain("There is no {noun} at all.")] }
    return [plain("No {noun} ")] + premises + [plain(".")]
  }

  subject = if premises.is_empty() { "Every {noun}" } else { "Every {noun} that " }
  conclusion = predicate([vocabulary.name(property)], :conclusion)
  [plain(subject)] + premises + [plain(" ")] + conclusion + [plain(".")]
}

pub fn sentence(vocabulary: Vocabulary, statement: Statement) -> Text {
  phrases(vocabulary, statement).map(phrase => phrase.text).join("")
}

pub fn labels(vocabulary: Vocabulary, set: PropertySet) -> List<Text> {
  vocabulary.in_order(set).map(property => label(vocabulary, property))
}

pub fn premises_formula(vocabulary: Vocabulary, premises: PropertySet) -> Text {
  if premises.is_empty() { return "any {vocabulary.noun}" }
  labels(vocabulary, premises).join(" + ")
}

pub fn conclusion_label(vocabulary: Vocabulary, conclusion: Conclusion) -> Text {
  match conclusion {
    :has(property) => label(vocabulary, property)
    :impossible => "impossible"
  }
}

// Such as "simple + solvable ⇒ cyclic".
pub fn formula(vocabulary: Vocabulary, statement: Statement) -> Text {
  "{premises_formula(vocabulary, statement.premises)} ⇒ {conclusion_label(vocabulary, statement.conclusion)}"
}

// What a counterexample to the statement is like, as in "is solvable, but is not abelian".
pub fn counterexample_predicate(vocabulary: Vocabulary, statement: Statement) -> Text {
  names = vocabulary.in_order(statement.premises).map(p => Text(vocabulary.name(p)))
  has = predicate(names, :plain).map(phrase => phrase.text).join("")
  :has(property) = statement.conclusion else return if has.is_empty() { "exists" } else { has }
  name = vocabulary.name(property)
  lacks = if name.strip_prefix("has ") is some(rest) {
    "does not have {rest}"
  } else {
    "is not {name}"
  }

  if has.is_empty() { lacks } else { "{has}, but {lacks}" }
}

// Names some of the theorems by their numbers, as in "Theorems 1 and 3".
pub fn citation(theorems: [Statement], cited: [Statement]) -> Text {
  numbers = cited.filter_map(statement => theorems.find(statement)).map(at => "{at + 1}")
  if numbers.size == 1 { "Theorem {numbers[0]}" } else { "Theorems {in_prose(numbers)}" }
}
