import test_tabs { BrowserTab, css, open_tab }
import ../steps {
  add_property, alert, assume, conjecture, counts, filled_in, marks, miss, open_pqr, press_each,
  prove_each, rename_property, start_from, table_names, take_up, work_after,
}

with test_tabs

const save = "Save to the table"

// Opens the dialog, and pastes these lines, which have slashes between them.
fn paste(tab: BrowserTab, lines: Str) {
  press_each(tab, ["Paste rows"])
  tab.paste("Table", lines.replace(" / ", "\n"))
}

fn forecast(tab: BrowserTab) -> List<Text> { tab.texts(css(".forecast p")) }
fn reversals(tab: BrowserTab) -> List<Text> { tab.texts(css(".reversals li")) }
fn refuted(tab: BrowserTab) -> Text { counts(tab)[1] }

fn table(tab: BrowserTab) -> List<Text> {
  table_names(tab).map(name => "{name} {marks(tab, name)}")
}

const pqr: List<Text> = ["P xxx", "Q x?.", "R ..."]

test "a pasted row that answers a few properties refutes the conjecture" {
  tab = open_tab("/")
  expect refuted(tab) == "805" and conjecture(tab) == "Every group that is solvable is metabelian."
  paste(tab, "name, metabelian, solvable, p-group / S₄, 0, 1, 0")
  expect forecast(tab) == ["1 example will be added, and 0 updated.", "To add: S₄."]
  press_each(tab, [save])
  expect table(tab)[7..] == ["S₄ ??.??x.??"] and refuted(tab) == "806"
  expect conjecture(tab) == "Every group that is metabelian is solvable."
}

test "a paste that adds one example and updates another is one step for Undo" {
  tab = open_pqr()
  paste(tab, "name, C, B / S, 1, 0 / Q, ?, 1")
  expect forecast(tab) == ["1 example will be added, and 1 updated.", "To add: S.", "To update: Q."]
  expect reversals(tab).is_empty()
  press_each(tab, [save])
  after: List<Text> = ["P xxx", "Q xx.", "R ...", "S ?.x"]
  expect table(tab) == after and refuted(tab) == "15"
  press_each(tab, ["Undo"])
  expect table(tab) == pqr and refuted(tab) == "12" and tab.is_disabled("Undo")
  press_each(tab, ["Redo"])
  tab.reload()
  expect table(tab) == after and refuted(tab) == "15"
}

test "a reversed answer is named first, and Cancel leaves it alone" {
  tab = open_pqr()
  paste(tab, "name, A, B / Q, 0, ?")
  expect reversals(tab) == ["Q: A from yes to no"]
  press_each(tab, ["Cancel"])
  expect table(tab) == pqr and tab.is_disabled("Undo")
  paste(tab, "name, A, B / Q, 0, ?")
  press_each(tab, [save])
  expect marks(tab, "Q") == ".?." and refuted(tab) == "11"
  assume(tab, ["A"])
  expect tab.is_visible("Take up A ⇒ C")
}

test "every reversed answer is named, and a row that brings nothing new isn't counted" {
  tab = open_pqr()
  paste(tab, "name, C, B, A / R, 0, 0, 0 / Q, 1, 1, 0 / P, 1")
  expect forecast(tab) == [
    "0 examples will be added, and 2 updated.",
    "4 answers will be reversed:",
    "To update: P and Q.",
  ]
  expect reversals(tab)
    == ["P: A from yes to no, B from yes to no", "Q: A from yes to no, C from no to yes"]
}

test "theorems fill in a pasted row, and open questions keep their notes" {
  tab = open_pqr()
  take_up(tab, "A ⇒ B")
  tab.type("Note", "Ask Ada")
  press_each(tab, ["Leave open"])
  prove_each(tab, ["C ⇒ B"])
  paste(tab, "name, C / S, 1")
  press_each(tab, [save])
  expect marks(tab, "S") == "?xx" and filled_in(tab) == ["S B"]
  expect tab.texts(css(".ledger .math")) == ["C ⇒ B", "A ⇒ B"]
  press_each(tab, ["Results"])
  expect tab.texts(css(".open .math")) == ["A ⇒ B?"]
  expect tab.texts(css(".open small")).has("Ask Ada")
  expect tab.texts(css(".open .caution")) == ["Q might break it."]
}

test "a CSV file answers a new property for some examples, which keep all else" {
  tab = open_tab("/")
  (before, descriptions) = (table(tab), tab.texts(css(".example small")))
  add_property(tab, "metacyclic")
  press_each(tab, ["Paste rows"])
  tab.add_file("more.csv", "text/csv", "name, metacyclic\r\nS₃, x\r\nA₄,\r\n".bytes)
  tab.type(css("input[type=file]"), "more.csv")
  press_each(tab, [save])
  expect table(tab) == List.filled_by(7, at => before[at] + "???x?.?"[at..=at])
  expect tab.texts(css(".example small")) == descriptions and filled_in(tab).is_empty()
}

test "a refused paste changes nothing, and stays in the dialog to be mended" {
  tab = open_pqr()
  press_each(tab, ["Paste rows"])
  expect tab.is_disabled(save)
  for (text, message) in [
    ("name, A, D\nS, 1, 1", "The heading “D” isn't one of the properties."),
    ("name, A, A\nS, 1, 1", "The heading “A” comes twice."),
    ("name, A\nS, 1\nS, 0", "Two rows are called “S”."),
    (
      "name, A\nS, 1\nT, maybe",
      "In the row of “T”, “maybe” is neither yes nor no. It's under “A”.",
    ),
  ] {
    tab.type("Table", text)
    expect alert(tab) == message and tab.is_disabled(save)
    expect tab.value("Table") == text and table(tab) == pqr
  }

  tab.type("Table", "name, A\nS, 1\nT, 0")
  press_each(tab, [save])
  expect table(tab) == pqr + ["S x??", "T .??"]
}

test "of two mistakes, New names the crosses, and Paste rows the cell that can't be read" {
  text = "name, A, B / S, x, maybe / T, 1, 0"
  tab = open_pqr()
  paste(tab, text)
  expect alert(tab) == "In the row of “S”, “maybe” is neither yes nor no. It's under “B”."
  press_each(tab, ["Cancel"])
  start_from(tab, "Mine", text.replace(" / ", "\n"))
  expect alert(tab) == "It has both 1 and x. Write yes in one way, and leave a cell blank for no."
}

test "a subheading becomes an example, and a × is yes unless another mark is" {
  text = "name, A, B / Small ones / S, ×, ×"
  tab = open_pqr()
  paste(tab, "{text} / T, ✓, ×")
  expect alert(tab).starts_with("It has both ✓ and ×.") and tab.is_disabled(save)
  press_each(tab, ["Cancel"])
  paste(tab, text)
  press_each(tab, [save])
  expect table(tab) == pqr + ["Small ones ..?", "S xx?"]
}

test "a paste that lacks its names or its headings is refused, until it has a corner" {
  tab = open_pqr()
  press_each(tab, ["Paste rows"])
  for (text, corner) in [("A\tB\tC\nS\tx\t\t", "A"), ("S\nT\nU", "S"), ("S", "S")] {
    tab.type("Table", text)
    expect alert(tab).starts_with("The table's first cell is “{corner}”.") and tab.is_disabled(save)
    expect table(tab) == pqr
  }

  tab.type("Table", "Name\nS\nT\nU")
  press_each(tab, [save])
  expect table(tab) == pqr + ["S ???", "T ???", "U ???"]
}

test "the corner may be the exploration's word for its objects" {
  tab = open_tab("/")
  paste(tab, "Group, metabelian, solvable, p-group / S₄, 0, 1, 0")
  expect tab.has_text(
    css(".table-field"),
    "Any of the table's headings come first, along the top, and so do names, down the side. Leave the corner blank, or write “name” or “group” there.",
  )
  press_each(tab, [save])
  expect refuted(tab) == "806"
}

test "a name may have a comma, unless the first row's cells are separated by commas" {
  tab = open_pqr()
  tabbed = "name\tA\nSL(2, 3)\tx\nSL(2, 5)\nSL(2, 7)"
  cases: List<(Text, List<Text>)> = [
    ("name / SL(2, 5) / S₄", ["SL(2, 5) ???", "S₄ ???"]),
    ("name / \"SL(2, 5)\" / S₄", ["SL(2, 5) ???", "S₄ ???"]),
    (tabbed, ["SL(2, 3) x??", "SL(2, 5) .??", "SL(2, 7) .??"]),
  ]

  for (text, added) in cases {
    paste(tab, text)
    expect alert(tab) == ""
    press_each(tab, [save])
    expect table(tab) == pqr + added
    press_each(tab, ["Undo"])
  }

  start_from(tab, "Linear groups", tabbed)
  expect table(tab) == ["SL(2, 3) x", "SL(2, 5) .", "SL(2, 7) ."]
}

test "a row that would break a theorem is refused by name, even through an answer that it keeps" {
  tab = open_pqr()
  prove_each(tab, ["C ⇒ B"])
  paste(tab, "name, B / S, 1 / P, 0")
  expect alert(tab) == "The row of “P” would break Theorem 1: C ⇒ B." and tab.is_disabled(save)
  tab.type("Table", "name, B, C\nS, 1, ?\nP, 0, 0")
  press_each(tab, [save])
  expect table(tab) == ["P x..", "Q x?.", "R ...", "S ?x?"]
}

test "a paste that changes nothing says so, and is no step for Undo" {
  tab = open_pqr()
  take_up(tab, "A ⇒ B")
  press_each(tab, ["Leave open"])
  paste(tab, "name, A, B, C / P, 1, 1, 1 / Q, 1, ?, 0 / R, 0, 0, 0")
  expect forecast(tab) == ["Nothing would change."] and tab.is_disabled(save)
  press_each(tab, ["Cancel", "Undo"])
  expect tab.count(css(".ledger .math")) == 0 and tab.is_disabled("Undo")
}

test "a file that isn't text is refused, and what was pasted stays" {
  tab = open_pqr()
  paste(tab, "name, A / S, 1")
  tab.add_file("sheet.csv", "text/csv", [0xff, 0xfe, 0x41])
  tab.type(css("input[type=file]"), "sheet.csv")
  expect alert(tab) == "That file isn't UTF-8 text." and tab.value("Table") == "name, A\nS, 1"
}

test "the dialog follows what another tab does to the table" {
  (tab, other) = (open_pqr(), open_tab("/"))
  paste(tab, "name, B / Q, 1 / S, 1")
  paste(other, "name, B, C / Q, 0, ? / S, 1, 1")
  press_each(other, [save])
  expect forecast(tab)[0] == "0 examples will be added, and 1 updated."
  expect reversals(tab) == ["Q: B from no to yes"]
  press_each(other, ["Change B", "Remove"])
  expect alert(tab) == "The heading “B” isn't one of the properties."
  press_each(other, ["Undo"])
  press_each(tab, [save])
  expect table(other) == ["P xxx", "Q xx.", "R ...", "S ?xx"]
}

test "a paste doesn't reverse an answer from another tab without naming it first" {
  tab = open_pqr()
  paste(tab, "name, B / Q, 1")
  miss(tab, work_after(tab, other => press_each(other, ["Correct Q", "B: No", save])))
  expect reversals(tab).is_empty()
  press_each(tab, [save])
  expect alert(tab).starts_with("Another tab has just changed the table.")
  expect reversals(tab) == ["Q: B from no to yes"] and marks(tab, "Q") == "x.."
  press_each(tab, [save])
  expect marks(tab, "Q") == "xx."
}

test "a paste doesn't answer a column that another tab has renamed" {
  tab = open_pqr()
  paste(tab, "name, B / Q, 1")
  miss(tab, work_after(tab, other => rename_property(other, "B", "D")))
  press_each(tab, [save])
  expect alert(tab).ends_with("The heading “B” isn't one of the properties.") and table(tab) == pqr
}

test "a large paste names every reversed answer, and fits a phone" {
  set_time_limit(2m)
  header = List.filled_by(16, at => ",a rather long name for property {at}").join("")
  names = List.filled_by(300, row => "an example with a rather long name {row}")
  tab = open_tab("/")
  tab.resize(390, 800)
  press_each(tab, ["New", "From a table"])
  tab.paste("Table", ([header] + names[..200]).join("\n"))
  press_each(tab, ["Start exploring"])
  paste(tab, ([header] + names[100..].map(name => name + ",1".repeat(16))).join(" / "))
  expect forecast(tab)[..2]
    == ["100 examples will be added, and 100 updated.", "1,600 answers will be reversed:"]
  expect reversals(tab).map(line => line.split_text(" from no to yes").list().size - 1)
    == List.filled(100, 16)
  expect not tab.overflows_horizontally(css("dialog"))
  press_each(tab, [save])
  expect tab.is_visible("300 examples")
}
