// Short ways to write sets and statements in tests, with a letter for each property.
import ./conjectures { Example }
import ./exploration { Exploration }
import ./logic { Statement }
import ./properties { Property, PropertySet, set_of }
import ./vocabulary { Vocabulary }

pub fn letter(name: Char) -> Property { Int(name) - Int('a') }

// For example, "ac" is the set of the first and third properties.
pub fn letters(text: Str) -> PropertySet {
  var members = List<Property>()
  for name in text.chars { members.push(letter(name)) }
  set_of(members)
}

// Reads "ab>c" as "a and b force c", and "ab>" as "nothing has both a and b".
pub fn rule(text: Str) -> Statement {
  (premises, some(conclusion)) = text.cut('>') else panic("a rule needs a >")
  property = letters(conclusion).members().first()
  Statement {
    premises: letters(premises),
    conclusion: if property is some(p) { :has(p) } else { :impossible },
  }
}

pub fn rules(text: Str) -> List<Statement> { text.words().list().map(word => rule(word)) }

// Each example is named by the properties that it has, and "-" has none.
pub fn example(name: Str) -> Example {
  Example { name, properties: letters(name.replace("-", "")) }
}

pub fn examples(text: Str) -> List<Example> { text.words().list().map(word => example(word)) }

// The properties are named "a", "b" and so on, and the objects are things.
pub fn explore(count: Int, table: Str, accepted: Str = "", left_open: Str = "") -> Exploration {
  names = List.filled_by(count, i => "{Char(u8(Int('a') + i))}")
  var exploration = Exploration(Vocabulary("thing", names))
  for each in examples(table) { exploration.add_example(each) }
  for each in rules(left_open) { exploration.leave_open(each) }
  for each in rules(accepted) { exploration.accept(each) }
  exploration
}
