import ./samples { Move, after, example, explore, letters, read_formula, read_predicate, statement }
import ./vocabulary { Vocabulary }

test "a report in Markdown has the three lists, with their notes" {
  var exploration = explore(4, "abcd bd cd", theorems: "a>b")
  exploration.write_note(statement("a>c"), " See Lang. ")
  exploration.accept(statement("a>c"))
  exploration.write_note(statement(">d"), "Ask Emmy.")
  exploration.leave_open(statement(">d"))
  expect report(exploration).markdown("Things", 1) == """
    # Things

    So far, with 1 conjecture still in the queue.

    ## Implications

    - a ⇒ b + c
      - See Lang.

    ## Separating examples

    - abcd is b and c
    - bd is not c
    - cd is not b

    ## Open questions

    - any thing ⇒ d?
      - Ask Emmy.

    """
}

// The bullets under one heading of a report in Markdown.
fn bullets(markdown: Str, heading: Str) -> List<Text> {
  (_, some(rest)) = markdown.cut_text("## {heading}\n") else panic("it has no {heading}")
  rest.cut_text("## ").0.lines().filter_map(line => line.strip_prefix("- ").map(text => Text(text)))
}

fn numbers_in(text: Str) -> List<Int> {
  text.replace(",", "").words().list().filter_map(word => word.to_int())
}

// The claims stop at the statements that each line keeps, and this goes on to its words.
test "each line of a report reads back as the statements that it stands for" (moves: List<Move>) {
  exploration = after(moves)
  found = report(exploration)
  markdown = found.markdown("Things", 0)
  expect bullets(markdown, "Implications").map(line => read_formula(line))
    == found.implications.map(each => each.theorems)
  expect bullets(markdown, "Open questions").flat_map(line => read_formula(line.cut('?').0))
    == found.open.map(each => each.statement)
  expect bullets(markdown, "Open questions").map(line => numbers_in(line).map(name => "{name}"))
    == found.open.map(each => each.suspects)
  gaps = if found.gaps.is_empty() { List<Text>() } else { bullets(markdown, "Unknown cells") }
  expect gaps.map(line => (Text(line.cut(':').0), read_predicate(line).premises))
    == found.gaps.map(each => (each.name, each.unknown))
  expect bullets(markdown, "Separating examples")
      .map(line => (Text(line.cut(' ').0), read_predicate(line)))
    == found.witnesses.map(each => (each.row.example.name, each.refutes))
  for each in found.implications {
    expect numbers_in(each.citation).map(number => exploration.theorems[number - 1])
      == each.theorems
  }
}

test "a report only says that it covers everything once the queue is empty" {
  expect standing(1, 0) == "So far, with 1 conjecture still in the queue."
  expect standing(2, 1) == "So far, with 2 conjectures still in the queue."
  expect standing(0, 0).ends_with("is refuted by one of these examples.")
  expect standing(0, 1).ends_with("unless it is an open question or a special case of one.")
}

// What a viewer shows for one line, after its own "# " or "- ". It's none if the line has anything
// that CommonMark, or an extension for tables, strikes or math, could take for markup.
fn shown(line: Str) -> Text? {
  after_digits = line.bytes.skip(0, ascii_set("0123456789"))
  if line.starts_with("-") or line.starts_with("+") or line.starts_with(" ") { return none }
  if after_digits > 0 and line.bytes.get(after_digits) is some('.' | ')') { return none }

  var text = "", is_escaped = false
  for each in line.chars {
    if is_escaped and each is not ('!'..='/' | ':'..='@' | '['..='`' | '{'..='~') { return none }
    if not is_escaped and "`*_[]<>&~|#$^".contains("{each}") { return none }
    is_escaped = not is_escaped and each == '\\'
    if not is_escaped { text.push_char(each) }
  }

  if is_escaped { none } else { text }
}

const name_pieces: List<Text> = [
  "*",
  "_",
  "`",
  "[x]",
  "](",
  "<a>",
  "&lt;",
  "~~",
  "|",
  "#",
  "$",
  "^",
  `\`,
  "!",
  "-",
  "+",
  ">",
  "1.",
  "23)",
  "7",
  "Z",
  "ℤ",
  " ",
  "\n",
  "\r\n",
  "\t",
]

type Piece = Int where 0 <= it < 26

test "a title or a name shows as typed, wherever the export has it" (pieces: List<Piece>) {
  name = pieces.map(at => name_pieces[at]).join("") + "n"
  var exploration = Exploration(Vocabulary(name, [name, "{name}2", "{name}3"]))
  exploration.accept(statement("a>b"))
  exploration.write_note(statement(">c"), "*Raw*")
  exploration.leave_open(statement(">c"))
  exploration.add_example(example("abc?c", name: name, note: "_Raw_"))

  found = report(exploration)
  lines = found.markdown(name, 0, conventions: name).lines().filter(line => not line.is_empty())

  // A page shows any run of white space as one space, and so does a viewer.
  expected = [
    name,
    name,
    standing(0, 1),
    found.implications[0].formula,
    "{name} {found.witnesses[0].shows}",
    "{found.open[0].formula}? {name} might break it.",
    "{name}: {name}3",
  ].map(text => some(text.words().list().join(" ")))

  expect lines.filter(line => line.starts_with("  - ")) == ["  - _Raw_", "  - *Raw*"]
  expect lines
      .filter(line => not line.starts_with("  - ") and not line.starts_with("## "))
      .map(line => shown(line.strip_prefix("# ") else line.strip_prefix("- ") else line))
    == expected
}
