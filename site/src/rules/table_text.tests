import ./properties { PropertySet }
import ./samples { examples, explore, having }

fn problem(text: Str) -> Text {
  _ = from_table("thing", text) catch bad { return bad.message }
  "none"
}

test "a table can come from a spreadsheet or a CSV file" {
  for text in [
    "\ta\tb\tc\nac\tx\t\tX\nb\t\tx\n",
    "name, a, b, c,\r\nac, 1, 0, 1,\r\n\r\n,,,,\r\nb, no, yes, no",
    "name;a;is b;c\n\"ac\";✓;✗;✓\nb;;✓;",
  ] {
    exploration = from_table("thing", text)
    expect exploration.vocabulary.names.values() == ["a", "b", "c"]
    expect exploration.examples == examples("ac b")
  }
}

test "a question mark is unknown, and a blank is still no" {
  expect from_table("thing", ",a,b,c\na?b,1, ? ,\n?ac,?,,?\n?a,?").examples
    == examples("a?b ?ac ?a")
  expect problem(",a,b\nS,x,,?") == "The row of “S” is longer than the first row."
}

test "a question mark doesn't say what a cross means" {
  expect from_table("thing", ",a,b\n?b,✗,?").examples == examples("?b")
  expect problem(",a,b,c\nS,✗,?,").starts_with("It has ✗, but nothing that says yes.")
}

test "a table that could be misread is refused" {
  expect problem(",a,b\nS,x,maybe") == "In the row of “S”, “maybe” is neither yes nor no."
  expect problem(",a,b\nS,x,,x") == "The row of “S” is longer than the first row."
  expect problem(",a,b\nS,x,✓").starts_with("It has both ✓ and x.")
  expect problem(",a,b\nS,x\nS,,x") == "Two examples are called “S”."
  expect problem(",a,b\n,x,x") == "One of the examples has no name."
  expect problem(",a,a") == "Two properties are called “a”."
  expect problem(",a,,b") == "One of the properties has no name."
  expect problem("name") == "It needs at least one property."
  expect problem(" \n") == "The table is empty."
  expect problem(",a\n\"S,x").starts_with("It can't be read as a table")
}

test "of a name that comes twice and a cell that can't be read, the earlier is named" {
  expect problem(",a\nS,1\nS,1\nT,maybe") == "Two examples are called “S”."
  expect problem(",a\nS,1\nT,maybe\nS,1") == "In the row of “T”, “maybe” is neither yes nor no."
}

test "a table can have sixteen properties, and no more" {
  header = List.filled_by(16, at => ",p{at}").join("")
  expect from_table("thing", "{header}\nall{",x".repeat(16)}").examples[0].own_answers().has.size()
    == 16
  expect problem("{header},p16") == "That is 17 properties, and there is room for 16."
}

test "no text makes the reader panic" (pieces: List<u8>) {
  parts = [",", ",", "\n", "\t", "x", "a", "\"", " ", "✓", "\u{a0}", "?"]
  text = pieces.map(piece => parts[piece % 11]).join("")
  _ = (problem(text), problem_with_rows(text), problem_with_rows(",b,a\n{text}"))
}

type Width = Int where 1 <= it <= 16

const separators: List<Text> = [",", "\t", ";"]

const yes_and_no: List<(Text, Text)> = [
  ("x", ""), ("1", "0"), ("Yes", "NO"), ("✓", "✗"), ("×", "."),
]

test "every cell of a table is read as it was written" (width: Width, rows: List<u16>, style: u8) {
  separator = separators[style % 3]
  (yes, no) = yes_and_no[style / 3 % 5]
  names = List.filled_by(width, at => "p{at}")

  // A spreadsheet only quotes a name that has the separator in it.
  quote = if separator == "," { "\"" } else { "" }
  var text = (["name"] + names).join(separator)
  for at, bits in rows {
    cells = List.filled_by(width, column => if (bits >> column) & 1 == 1 { yes } else { no })
    text.add("\n{quote}SL({at}, 5){quote}{separator}{cells.join(separator)}")
  }

  exploration = from_table("thing", text)
  expect exploration.examples.size == rows.size and exploration.vocabulary.names.values() == names
  for at, example in exploration.examples {
    expect example.name == "SL({at}, 5)"
    for column, property in exploration.vocabulary.names.keys() {
      expect example.own_answers().choice(property) == ((rows[at] >> column) & 1 == 1)
    }
  }
}

test "a cross isn't guessed at" {
  expect problem(",a,b\nS,●,×\nT,×,●").starts_with("It has both ● and ×.")
  expect problem(",a,b\nS,✗,\nT,,✗").starts_with("It has ✗, but nothing that says yes.")
  expect problem(",a,b\nS,✗").starts_with("It has ✗") and problem(",a,b\nS,✗,✗,") == "none"
}

const crosses: List<Text> = ["x", "X", "×", "✗", "✘"]
const affirmations: List<Text> = ["1", "y", "Yes", "TRUE", "+", "•", "●", "✓", "✔"]
const denials: List<Text> = ["", "0", "n", "No", "FALSE", "-", ".", "·"]

// People use a cross for either answer, so a table that has one may be refused.
test "whichever two marks a table uses, it's never misread" {
  for yes in affirmations + crosses {
    for no in denials + if crosses.has(yes) { List<Text>() } else { crosses } {
      exploration = from_table("thing", ",a,b\na,{yes},{no}\nb,{no},{yes}") catch _ {
        expect crosses.has(yes) or crosses.has(no)
        continue
      }

      expect (yes, no, exploration.examples) == (yes, no, examples("a b"))
    }
  }
}

test "a heading's verb may have a capital, as in a spreadsheet" {
  exploration = from_table("ring", "Name,Is local,Has a unit,Hausdorff,Isotropic")
  expect exploration.vocabulary.names.values() == ["local", "has a unit", "Hausdorff", "Isotropic"]
}

const abc = Vocabulary("thing", ["a", "b", "c"])

fn problem_with_rows(text: Str) -> Text {
  _ = read_rows(abc, text) catch bad { return "{bad.message} | {bad.place else ""}" }
  "none"
}

test "more rows may name the properties in any order, and leave some out" {
  expect read_rows(abc, "name,c,a\nc?b,1,\na?bc,?,1\n?b") == examples("c?b a?bc ?b")
  expect read_rows(abc, "name\n?abc") == examples("?abc")
  expect read_rows(abc, "name,b,a").is_empty()
}

test "a heading is matched as the table shows it, or as New would read it" {
  vocabulary = Vocabulary("ring", ["a field", "has a unit", "a is odd", "odd"])
  for (heading, property) in [
    ("field", 0), ("a field", 0), (" Is a field ", 0), ("has a unit", 1), ("Has a unit", 1),
    ("is odd", 2), ("odd", 3),
  ] {
    expect read_rows(vocabulary, "name,{heading}\nS,1")[0].own_answers().has.members() == [property]
  }

  expect read_rows(vocabulary, "name,field,a field") fails BadTable {
    message: "The heading “field” comes twice.",
    ..,
  }
}

test "a heading finds its property after another has been removed" {
  var exploration = explore(3, "")
  exploration.remove_property(0)
  expect read_rows(exploration.vocabulary, ",c\nc?b,1") == examples("c?b")
  expect read_rows(exploration.vocabulary, ",a\nS,1") fails BadTable { .. }
}

test "rows that can't be read are refused, with what's wrong and where" {
  for (text, expected) in [
    (",a,d", "The heading “d” isn't one of the properties. | "),
    (",a,b,a", "The heading “a” comes twice. | "),
    (",,a", "One of the columns has no heading. | It's the first one."),
    (",c,,a", "One of the columns has no heading. | It comes after “c”."),
    (",a\n,1", "One of the examples has no name. | It's the first one."),
    (",a\nS,1\nT,1\n,0", "One of the examples has no name. | It comes after “T”."),
    (",c,b\nS,1,maybe", "In the row of “S”, “maybe” is neither yes nor no. | It's under “b”."),
    (",a\nS,1,0", "The row of “S” is longer than the first row. | "),
    (",a\nS,1\n\"T,1", "It can't be read as a table: a quote isn't closed, on line 3. | "),
  ] {
    expect problem_with_rows(text) == expected
  }

  expect problem_with_rows(",a\nS,x\nT,1")
    .ends_with("| The first 1 is in the row of “T”, and the first x in that of “S”.")
  expect problem_with_rows(",a\nS,\nT,✗").ends_with("| The first ✗ is in the row of “T”.")
}

test "every cell of more rows goes to the property that heads it" (
  order: List<Property>,
  rows: List<(u16, u16)>,
  style: u8,
) {
  vocabulary = Vocabulary("thing", List.filled_by(16, at => "p{at}"))
  separator = separators[style % 3]
  (yes, no) = yes_and_no[style / 3 % 5]
  var columns = List<Property>()
  for property in order {
    if not columns.has(property) { columns.push(property) }
  }

  var text = (["name"] + columns.map(property => "p{property}")).join(separator)
  for at, (has, unknown) in rows {
    cells = columns.map(p => if (unknown >> p) & 1 == 1 {
      "?"
    } else if (has >> p) & 1 == 1 {
      yes
    } else {
      no
    })

    text.add("\n{(["row {at}"] + cells).join(separator)}")
  }

  pasted = read_rows(vocabulary, text)
  expect pasted.map(row => row.name) == List.filled_by(rows.size, at => "row {at}")
  for at, (has, unknown) in rows {
    for p in 0..16 {
      is_answered = columns.has(p) and (unknown >> p) & 1 == 0
      expect pasted[at].own_answers().choice(p)
        == if is_answered { some((has >> p) & 1 == 1) } else { none }
    }
  }
}

// What New and Paste rows each make of a text: the examples, or none if it's refused.
fn readings(text: Str, headings: [Text]) -> List<List<Example>?> {
  [
    some(from_table("Gruppe é", text).examples) catch _ { none },
    some(read_rows(Vocabulary("Gruppe é", headings), text)) catch _ { none },
  ]
}

const corners: List<Text> = ["", " ", "name", " NAME ", "\u{feff}Name", "Gruppe é", "\"gRUPPE É\""]

test "a sheet is read whole, and any part of it that lacks headings or names is refused" (
  width: Width,
  first: u16,
  others: List<u16>,
  style: u8,
) {
  separator = separators[style % 3]
  (yes, no) = yes_and_no[style / 3 % 5]
  headings = List.filled_by(width, at => "p{at}")
  var sheet: List<List<Text>> = [[corners[style % corners.size]] + headings]
  var expected = List<Example>()
  for at, bits in [first] + others {
    has = List.filled_by(width, column => (bits >> column) & 1 == 1)
    sheet.push(["row {at}"] + has.map(answer => if answer { yes } else { no }))
    expected.push(having("row {at}", PropertySet { bits: u16(Int(bits) % 2.pow(width)) }))
  }

  whole = sheet.map(row => row.join(separator))
  expect readings(whole.join("\n"), headings) == [some(expected), some(expected)]

  without_names = sheet.map(row => row[1..].join(separator))
  just_names = sheet[1..].map(row => row[0])
  for part in [whole[1..], without_names, just_names, ["A title"] + whole] {
    expect readings(part.join("\n"), headings) == [none, none]
  }
}

// The first row has no separator if it has no headings.
type HeadingCount = Int where 0 <= it <= 3

const name_pieces: List<Text> = [",", ", ", ";", "|", "\t", "2", " x", "\""]

test "only the first row's first separator splits cells, whatever is in the names" (
  width: HeadingCount,
  rows: List<(List<u8>, u8)>,
) {
  for separator in [",", "\t", ";", "|"] {
    headings = List.filled_by(width, at => "p{at}{",;|".replace(separator, "")}q")
    var lines: List<Text> = [(["name"] + headings).join(separator)], expected = List<Example>()
    for at, (picks, style) in rows {
      name = "G({picks.map(pick => name_pieces[pick % name_pieces.size]).join("")}){at}"
      is_quoted = style >= 128 or (width > 0 and name.contains(separator))

      // The row has some yeses, and leaves off the rest.
      count = style % (width + 1)
      cell = if is_quoted { "\"{name.replace("\"", "\"\"")}\"" } else { name }
      lines.push(cell + "{separator}x".repeat(count))
      expected.push(having(name, set_of(List.filled_by(count, p => p))))
    }

    for text in [lines.join("\n"), "\n \t\n" + lines.join("\r\n"), "\u{feff}" + lines.join("\r")] {
      expect readings(text, headings) == [if width > 0 { some(expected) } else { none }, expected]
    }
  }
}

test "a separator inside a quoted first cell isn't the table's" {
  for corner in ["a, b", "a\nb; c", "\"a\", b"] {
    text = " \"{corner.replace("\"", "\"\"")}\"|p\nS, T|x"
    expect problem(text).starts_with("The table's first cell is “{corner}”.")
    expect from_table(corner, text).examples.map(example => example.name) == ["S, T"]
  }

  expect from_table("5\" disk", "5\" disk;p\nS, T;x").examples.size == 1
}

test "a wrong first cell is quoted, even if the rows under it can't be read" {
  expect problem("My groups\nname,p\n\"SL(2, 5)\",x")
    .starts_with("The table's first cell is “My groups”.")
}
