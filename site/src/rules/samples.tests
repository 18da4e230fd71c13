// Short ways to write sets and statements in tests, with a letter for each property.
import ./answers { Answers }
import ./cells { Example, Row }
import ./exploration { Exploration }
import ./logic { Statement }
import ./properties { Property, PropertySet, no_properties, set_of }
import ./vocabulary { Vocabulary }

pub fn letter(name: Char) -> Property { Int(name) - Int('a') }

// For example, "ac" is the set of the first and third properties.
pub fn letters(text: Str) -> PropertySet {
  var members = List<Property>()
  for name in text.chars { members.push(letter(name)) }
  set_of(members)
}

// Reads "ab>c" as "a and b force c", and "ab>" as "nothing has both a and b".
pub fn statement(text: Str) -> Statement {
  (premises, some(conclusion)) = text.cut('>') else panic("a statement needs a >")
  property = letters(conclusion).members().first()
  Statement {
    premises: letters(premises),
    conclusion: if property is some(p) { :has(p) } else { :impossible },
  }
}

pub fn statements(text: Str) -> List<Statement> { text.words().list().map(word => statement(word)) }

// The properties that some wording names, which are its words of one letter.
fn named_in(text: Str) -> Text {
  text.replace(",", " ")
    .words()
    .list()
    .filter(word => word.size == 1 and word[0] is 'a'..='p')
    .join("")
}

// Reads "a + b ⇒ c + d" back as "ab>c" and "ab>d".
pub fn read_formula(formula: Str) -> List<Statement> {
  (premises, some(conclusions)) = formula.cut_text(" ⇒ ") else panic("a formula needs a ⇒")
  conclusions.split_text(" + ")
    .list()
    .map(each => statement("{named_in(premises)}>{named_in(each)}"))
}

// Reads "is a and b, but is not c" back as "ab>c", which is what such an object refutes.
pub fn read_predicate(predicate: Str) -> Statement {
  (has, lacks) = predicate.cut_text("is not ")
  statement("{named_in(has)}>{named_in(lacks else "")}")
}

// An example that has these properties. It keeps any that aren't its own, as older work does.
pub fn having(name: Str, has: PropertySet, not_own: PropertySet = no_properties) -> Example {
  Example(name, Answers.complete(has))
    .with_own_answers(Answers.describing(has, not_own.complement()))
}

// The cells are the properties that it has, or "-" for none. Any after a "?" aren't its own. They
// are also its name, unless it's given another.
pub fn example(cells: Str, name: Str? = none, note: Str = "") -> Example {
  (has, not_own) = cells.replace("-", "").cut('?')
  var made = having(name else cells, letters(has), not_own: letters(not_own else ""))
  made.note = note
  made
}

pub fn examples(text: Str) -> List<Example> { text.words().list().map(word => example(word)) }
pub fn rows(text: Str) -> List<Row> { examples(text).map(each => each.row([])) }

// The properties are named "a", "b" and so on, and the objects are things.
pub fn explore(count: Int, table: Str, theorems: Str = "", left_open: Str = "") -> Exploration {
  names = List.filled_by(count, i => "{Char(u8(Int('a') + i))}")
  var exploration = Exploration(Vocabulary("thing", names))
  for each in examples(table) { exploration.add_example(each) }
  for each in statements(left_open) { exploration.leave_open(each) }
  for each in statements(theorems) { exploration.accept(each) }
  exploration
}

// Every statement about the first five properties, apart from the trivial ones.
pub fn small_statements() -> List<Statement> {
  var all = List<Statement>()
  for bits in 0..32 {
    for each in statements(">a >b >c >d >e >") {
      all.push(Statement { ..each, premises: PropertySet { bits: u16(bits) } })
    }
  }

  all.filter(statement => not statement.is_trivial())
}

type Bits = u16 where it < 32
type StatementNumber = Int where 0 <= it < 112

pub type Move =
  | add(Bits)
  | add_partly(Bits, Bits)
  | accept(StatementNumber)
  | leave_open(StatementNumber)

// An exploration of five properties, made by those of the moves that are allowed.
pub fn after(moves: [Move]) -> Exploration {
  statements = small_statements()
  var exploration = explore(5, "")
  for at, move in moves {
    {
      match move {
        :add(bits) => exploration.add_example(having("{at}", PropertySet { bits }))
        :add_partly(bits, not_own) => exploration.add_example(
          having("{at}", PropertySet { bits }, not_own: PropertySet { bits: not_own })
        )
        :accept(number) => exploration.accept(statements[number])
        :leave_open(number) => exploration.leave_open(statements[number])
      }
    } catch _ {
      continue
    }
  }

  exploration
}
