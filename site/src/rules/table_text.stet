// Reads a table that's pasted from a spreadsheet or comes as CSV. The first row names the
// properties, and the first column the examples. A cell is never guessed at, since a wrong one
// would refute true statements.
import csv
import unicode
import ./answers { Answers }
import ./cells { Example }
import ./exploration { Exploration }
import ./properties { Property, max_properties, set_of }
import ./vocabulary { Vocabulary, tidy_name }
import ./wording { label }

// The message is a sentence for whoever pasted the table. If it doesn't say where the mistake is,
// `place` may be another that does. Paste rows shows both, but New shows only the message.
pub data BadTable { message: Text, place: Text? = none }

pub fn BadTable.with_place(self) -> Text {
  if @place is some(place) { "{@message} {place}" } else { @message }
}

type Mark = yes | cross | ballot_cross | no | unknown

fn read_mark(cell: Str) -> Mark? {
  match unicode.trim(cell).lower_ascii() {
    "1" | "y" | "yes" | "true" | "+" | "•" | "●" | "✓" | "✔" => :yes
    "x" | "×" => :cross
    "✗" | "✘" => :ballot_cross
    "" | "0" | "n" | "no" | "false" | "-" | "." | "·" => :no
    "?" => :unknown
    else => none
  }
}

// An exploration with these properties and no examples.
pub fn from_properties(noun: Str, names: [Text]) -> Exploration {
  if names.is_empty() { fail BadTable { message: "It needs at least one property." } }
  if names.size > max_properties {
    fail BadTable {
      message: "That is {names.size} properties, and there is room for {max_properties}.",
    }
  }

  var exploration = Exploration(Vocabulary(noun, []))
  for name in names.map(typed => tidy_name(typed)) {
    if name.is_empty() {
      fail BadTable { message: "One of the properties has no name." }
    }

    _ = exploration.add_property(name, Map()) catch _ {
      fail BadTable { message: "Two properties are called “{name}”." }
    }
  }

  exploration
}

fn place_after(previous: Str?) -> Text {
  if previous is some(name) { "It comes after “{name}”." } else { "It's the first one." }
}

// A row may leave off its last cells, as a spreadsheet does when they're blank. It has no answer
// for a property that isn't one of the columns.
fn read_example(
  row: [Text],
  previous: Str?,
  vocabulary: Vocabulary,
  columns: [Property],
) -> Example {
  name = unicode.trim(row[0])
  if name.is_empty() {
    fail BadTable { message: "One of the examples has no name.", place: place_after(previous) }
  }

  var own = Answers { lacks: set_of(columns).union(vocabulary.known().complement()) }
  for at, cell in row[1..] {
    property = columns.get(at) else {
      if cell.is_blank() { continue }
      fail BadTable { message: "The row of “{name}” is longer than the first row." }
    }

    mark = read_mark(cell) else fail BadTable {
      message: "In the row of “{name}”, “{cell.trim()}” is neither yes nor no.",
      place: "It's under “{label(vocabulary, property)}”.",
    }

    if mark is :yes | :cross { own = own.choosing(property, true) }
    if mark == :unknown { own = own.choosing(property, none) }
  }

  Example(name, own)
}

// Hands on each example before it reads the next, so that the earliest mistake is the one named.
fn read_examples(
  rows: [List<Text>],
  vocabulary: Vocabulary,
  columns: [Property],
  add: fn(Example) fails BadTable,
) {
  var previous: Text? = none
  for row in rows {
    example = read_example(row, previous, vocabulary, columns)
    add(example)
    previous = example.name
  }
}

// How a table first writes a mark, and the name of the row in which it does.
data Spelling { text: Text, row: Text }

fn spelling(rows: [List<Text>], mark: Mark) -> Spelling? {
  for row in rows {
    if row[1..].first_where(cell => read_mark(cell) == mark) is some(cell) {
      return Spelling { text: unicode.trim(cell), row: unicode.trim(row[0]) }
    }
  }

  none
}

// Any cross may mean either answer. An x is read as yes and a ✗ as no, unless the other marks
// suggest the opposite.
//
// New checks this before it reads the cells, and Paste rows after. Either order refuses the same
// tables, and only settles which of two mistakes is named. Each keeps the order that it came with.
fn check_crosses(rows: [List<Text>], property_count: Size) {
  is_all_crossed = rows.all(
    row => row[1..].count(cell => read_mark(cell) is some(:ballot_cross | :unknown))
      == property_count
  )
  match (spelling(rows, :yes), spelling(rows, :cross), spelling(rows, :ballot_cross)) {
    (some(yes), some(cross), _) => fail BadTable {
      message: "It has both {yes.text} and {cross.text}. Write yes in one way, and leave a cell blank for no.",
      place: "The first {yes.text} is in the row of “{yes.row}”, and the first {cross.text} in that of “{cross.row}”.",
    }
    (none, none, some(cross)) if not is_all_crossed => fail BadTable {
      message: "It has {cross.text}, but nothing that says yes. Write 1 for yes, and 0 for no.",
      place: "The first {cross.text} is in the row of “{cross.row}”.",
    }
    else => return
  }
}

// The CSV reader needs a separator even for one column, so it's given one that nobody can type.
const no_separator: csv.Separator = '\u{1f}'

// Whether the byte is a separator or a line break.
fn ends_cell(byte: u8) -> Bool { byte is '\t' | ',' | ';' | '|' | '\r' | '\n' }

// The first byte outside quotes that ends a cell. A doubled quote closes them and opens them again.
fn end_of_quoted_cell(bytes: [u8]) -> u8? {
  var is_in_quotes = false
  for byte in bytes {
    if byte == '"' { is_in_quotes = not is_in_quotes }
    if not is_in_quotes and ends_cell(byte) { return byte }
  }

  none
}

// The separator is whatever ends the corner, which is the first cell of the first row that isn't
// blank. The later rows have no say, since a name such as SL(2, 5) may have any separator in it.
fn find_separator(text: Str) -> csv.Separator {
  (spaces, rest) = unicode.split_prefix_where(text, char => "{char}".is_blank())
  row_start = (spaces.bytes.find_last_where(byte => byte is '\r' | '\n') else -1) + 1
  row = text.bytes[row_start..]

  // A cell is only a quoted one if it begins with a quote, which 5" disk doesn't.
  end = if rest.starts_with("\"") { end_of_quoted_cell(row) } else { row.first_where(ends_cell) }
  if end is some(byte) and byte is not '\r' | '\n' { byte } else { no_separator }
}

// The rule for the corner, as a refusal and each dialog's hint give it.
pub fn corner_rule(headings: Str, noun: Str, corner: Str = "the corner") -> Text {
  "{headings} come first, along the top, and so do names, down the side. Leave {corner} blank, or write “name” or “{noun}” there."
}

// Any other first cell may be an example's name or a property's heading, which would be lost.
fn check_corner(noun: Str, corner: Str) {
  key = unicode.name_key(corner)
  if corner.is_blank() or key == "name" or key == unicode.name_key(noun) { return }
  rule = corner_rule("Headings", noun, corner: "the corner between them")
  fail BadTable { message: "The table's first cell is “{unicode.trim(corner)}”. {rule}" }
}

// Returns the properties' headings, and the rows under them.
fn read_grid(noun: Str, text: Str) -> (List<Text>, List<List<Text>>) {
  separator = find_separator(text)
  repaired =
    csv.repair(text, separator, csv.Leniency { quotes: :allow_bare, trim_around_quotes: true })
  var reader = csv.reader(repaired, separator), rows = List<List<Text>>()
  loop {
    has_row = reader.next() catch e {
      fail BadTable { message: "It can't be read as a table: {e}." }
    }

    if not has_row { break }
    if reader.row.all(cell => cell.is_blank()) { continue }

    // A wrong first row may be why the later ones can't be read, so it's refused before they are.
    if rows.is_empty() { check_corner(noun, reader.row[0]) }
    rows.push(reader.row)
  }

  header = rows.first() else fail BadTable { message: "The table is empty." }
  property_count = header.find_last_where(cell => not cell.is_blank()) else 0
  (header[1..=property_count], rows[1..])
}

pub fn from_table(noun: Str, text: Str) -> Exploration {
  (headings, rows) = read_grid(noun, text)
  check_crosses(rows, headings.size)

  var exploration = from_properties(noun, headings)
  vocabulary = copy exploration.vocabulary
  read_examples(rows, vocabulary, vocabulary.names.keys(), example => {
    exploration.add_example(example) catch _ {
      fail BadTable { message: "Two examples are called “{example.name}”." }
    }
  })

  exploration
}

// A heading may be written as the table shows it, or as it was when the table was first pasted.
fn find_column(vocabulary: Vocabulary, heading: Str) -> Property? {
  shown = vocabulary.names.keys().first_where(property => label(vocabulary, property) == heading)
  if shown is none { vocabulary.find(tidy_name(heading)) } else { shown }
}

fn read_columns(vocabulary: Vocabulary, headings: [Text]) -> List<Property> {
  var columns = List<Property>()
  for heading in headings.map(typed => Text(unicode.trim(typed))) {
    if heading.is_empty() {
      fail BadTable {
        message: "One of the columns has no heading.",
        place: place_after(columns.last().map(previous => label(vocabulary, previous))),
      }
    }

    property = find_column(vocabulary, heading)
      else fail BadTable { message: "The heading “{heading}” isn't one of the properties." }

    if columns.has(property) {
      fail BadTable { message: "The heading “{label(vocabulary, property)}” comes twice." }
    }

    columns.push(property)
  }

  columns
}

// Reads more rows for a table that already has its properties.
pub fn read_rows(vocabulary: Vocabulary, text: Str) -> List<Example> {
  (headings, rows) = read_grid(vocabulary.noun, text)
  columns = read_columns(vocabulary, headings)

  var pasted = List<Example>()
  read_examples(rows, vocabulary, columns, example => pasted.push(example))
  check_crosses(rows, columns.size)
  pasted
}
