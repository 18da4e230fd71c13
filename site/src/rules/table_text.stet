// Reads a table that's pasted from a spreadsheet or comes as CSV. The first row names the
// properties, and the first column the examples. A cell is never guessed at, since a wrong one
// would refute true statements.
import csv
import unicode
import ./cells { Example }
import ./exploration { Exploration }
import ./properties { max_properties, no_properties }
import ./vocabulary { Vocabulary, tidy_name }

// The message is a sentence for whoever pasted the table.
pub data BadTable { message: Text }

type Mark = yes | cross | ballot_cross | no | unknown

fn read_mark(cell: Str) -> Mark? {
  match unicode.trim(cell).lower_ascii() {
    "1" | "y" | "yes" | "true" | "+" | "•" | "●" | "✓" | "✔" => :yes
    "x" | "×" => :cross
    "✗" | "✘" => :ballot_cross
    "" | "0" | "n" | "no" | "false" | "-" | "." | "·" => :no
    "?" => :unknown
    else => none
  }
}

// An exploration with these properties and no examples.
pub fn from_properties(noun: Str, names: [Text]) -> Exploration {
  if names.is_empty() { fail BadTable { message: "It needs at least one property." } }
  if names.size > max_properties {
    fail BadTable {
      message: "That is {names.size} properties, and there is room for {max_properties}.",
    }
  }

  var exploration = Exploration(Vocabulary(noun, []))
  for name in names.map(typed => tidy_name(typed)) {
    if name.is_empty() {
      fail BadTable { message: "One of the properties has no name." }
    }

    _ = exploration.add_property(name, Map()) catch _ {
      fail BadTable { message: "Two properties are called “{name}”." }
    }
  }

  exploration
}

// A row may leave off its last cells, as a spreadsheet does when they're blank.
fn read_example(row: [Text], property_count: Size) -> Example {
  name = unicode.trim(row[0])
  if name.is_empty() {
    fail BadTable { message: "One of the examples has no name." }
  }

  var properties = no_properties, blanks = no_properties
  for at, cell in row[1..] {
    if at >= property_count and not cell.is_blank() {
      fail BadTable { message: "The row of “{name}” is longer than the first row." }
    }

    mark = read_mark(cell) else fail BadTable {
      message: "In the row of “{name}”, “{cell.trim()}” is neither yes nor no.",
    }

    if mark is :yes | :cross { properties = properties.plus(at) }
    if mark == :unknown { blanks = blanks.plus(at) }
  }

  Example { name, properties, blanks }
}

// How the table first writes this mark, if it does.
fn spelling(rows: [List<Text>], mark: Mark) -> Text? {
  for row in rows {
    if row[1..].first_where(cell => read_mark(cell) == mark) is some(cell) {
      return unicode.trim(cell)
    }
  }

  none
}

// Any cross may mean either answer. An x is read as yes and a ✗ as no, unless the other marks
// suggest the opposite.
fn check_crosses(rows: [List<Text>], property_count: Size) {
  is_all_crossed = rows.all(
    row => row[1..].count(cell => read_mark(cell) is some(:ballot_cross | :unknown))
      == property_count
  )
  match (spelling(rows, :yes), spelling(rows, :cross), spelling(rows, :ballot_cross)) {
    (some(yes), some(cross), _) => fail BadTable {
      message: "It has both {yes} and {cross}. Write yes in one way, and leave a cell blank for no.",
    }
    (none, none, some(cross)) if not is_all_crossed => fail BadTable {
      message: "It has {cross}, but nothing that says yes. Write 1 for yes, and 0 for no.",
    }
    else => return
  }
}

pub fn from_table(noun: Str, text: Str) -> Exploration {
  separator = csv.guess_separator(text)
  repaired =
    csv.repair(text, separator, csv.Leniency { quotes: :allow_bare, trim_around_quotes: true })
  all_rows = csv.rows(repaired, separator) catch e {
    fail BadTable { message: "It can't be read as a table: {e}." }
  }

  rows = all_rows.filter(row => row.any(cell => not cell.is_blank()))
  header = rows.first() else fail BadTable { message: "The table is empty." }
  property_count = header.find_last_where(cell => not cell.is_blank()) else 0

  check_crosses(rows[1..], property_count)

  var exploration = from_properties(noun, header[1..=property_count])
  for row in rows[1..] {
    example = read_example(row, property_count)
    exploration.add_example(example) catch _ {
      fail BadTable { message: "Two examples are called “{example.name}”." }
    }
  }

  exploration
}
