// What an exploration's objects and properties are called.
import unicode
import ./properties { Property, PropertySet, max_properties, no_properties }

// The noun is singular, as in "finite group". The names are in the order of the table's columns.
pub data Vocabulary { noun: Text, names: Map<Property, Text> }

pub fn Vocabulary.new(noun: Str, names: [Text]) -> Vocabulary {
  require names.size <= max_properties

  var vocabulary = Vocabulary { noun, names: Map() }
  for property, name in names { vocabulary.names[property] = name }
  vocabulary
}

pub fn Vocabulary.known(self) -> PropertySet {
  claim every property in 0..max_properties { result.has(property) == @names.has(property) }

  var known = no_properties
  for property in 0..max_properties {
    if @names.has(property) { known = known.plus(property) }
  }

  known
}

pub fn Vocabulary.unused_property(self) -> Property? {
  for property in 0..max_properties {
    if not @names.has(property) { return property }
  }

  none
}

pub fn Vocabulary.name(self, property: Property) -> Str {
  @names.get(property) else panic("the property has no name")
}

// Whether this is `before`, except that one property now has this name, or none.
pub spec fn Vocabulary.is_relabeling(
  self,
  before: Vocabulary,
  property: Property,
  name: Str?,
) -> Bool {
  @noun == before.noun
    and @names.get(property) == name
    and (every other in 0..max_properties {
      other == property or @names.get(other) == before.names.get(other)
    })
}

// The members of a set, in the order of the table's columns.
pub fn Vocabulary.in_order(self, set: PropertySet) -> List<Property> {
  @names.keys().filter(property => set.has(property))
}

fn after_article(text: Str) -> Str {
  text.strip_prefix("a ") else text.strip_prefix("an ") else text
}

// A letter, a digit, a space, or a hyphen or an apostrophe as a keyboard or a typesetter writes it.
fn is_prose(char: Char) -> Bool {
  unicode.is_word_char(char)
    or char.is_space()
    or char is '-' | '\u{2010}' | '\u{2011}' | '\'' | '’'
}

// A property's name as it heads a column. In a formula, such as "a b = b a", the a is a variable.
pub fn without_article(name: Str) -> Str {
  rest = after_article(name)
  if rest.chars.all(is_prose) { rest } else { name }
}

// A property's name as someone typed it, to go in the middle of a sentence, which supplies "is".
pub fn tidy_name(typed: Str) -> Text {
  name = unicode.trim(typed)
  if name.strip_prefix("Has ") is some(rest) { return "has {rest}" }
  unicode.trim(name.strip_prefix("is ") else name.strip_prefix("Is ") else name)
}

// The property whose column has the same heading as this name would.
pub fn Vocabulary.find(self, name: Str) -> Property? {
  claim match result {
    some(found) => @names.get(found) is some(its) and without_article(its) == without_article(name)
    none => every _, other in @names { without_article(other) != without_article(name) }
  }

  @names.keys().first_where(property => without_article(@name(property)) == without_article(name))
}

// What the objects are called, from what someone typed.
pub fn tidy_noun(typed: Str) -> Text {
  noun = after_article(unicode.trim(typed))
  if noun.is_empty() { "object" } else { noun }
}
