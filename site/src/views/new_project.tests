import test_tabs { css, open_tab }
import ../steps {
  alert, conjecture, counts, exported, marks, open_midway, press_each, start_from, table_names,
}

with test_tabs

test "an exploration that has only properties begins by asking for any example" {
  tab = open_tab("/")
  press_each(tab, ["New", "Start exploring"])
  expect alert(tab) == "It needs at least one property."
  tab.type("Each example is a…", "graph")
  tab.type(css("#names"), "planar, has a cycle")
  press_each(tab, ["Start exploring"])
  expect tab.texts(css("th.property")) == ["planar", "has a cycle"]
  expect conjecture(tab) == "There is no graph at all."
  expect tab.is_visible("There are no examples yet.")
  press_each(tab, ["Results"])
  expect tab.is_visible("The table is empty.")
  press_each(tab, ["Keep going", "Counterexample", "planar: Yes", "has a cycle: Yes"])
  tab.type("Name", "K₃")
  press_each(tab, ["Save to the table"])
  expect conjecture(tab) == "Every graph is planar."
}

test "a pasted table that has a mistake stays in the form to be put right" {
  tab = open_tab("/")
  press_each(tab, ["New", "From a table"])
  tab.type("Title", "Graphs")
  tab.type("Table", "\ta tree\tplanar\nP₂\tx\tx\nK₄\t\tmaybe")
  press_each(tab, ["Start exploring"])
  expect alert(tab) == "In the row of “K₄”, “maybe” is neither yes nor no."
  expect tab.value("Table").contains("P₂")
  tab.add_file("graphs.csv", "text/csv", ",a tree,planar\nP₂,x,x\nK₄,,x\nK₅,,".bytes)
  tab.type(css("input[type=file]"), "graphs.csv")
  press_each(tab, ["Start exploring"])
  expect marks(tab, "K₄") == ".x"
  expect conjecture(tab) == "Every object that is a tree is planar."

  press_each(tab, ["Graphs", "Delete this one…", "Cancel"])
  expect table_names(tab) == ["P₂", "K₄", "K₅"]
  press_each(tab, ["Graphs", "Delete this one…", "Delete", "Finite groups"])
  expect tab.texts(css("[role=menuitemradio]"))
    == ["Finite groups", "Commutative rings", "Whole numbers"]
}

test "a table that lacks its headings or its names is refused, until it has a corner" {
  tab = open_tab("/")
  press_each(tab, ["New", "From a table"])
  expect tab.has_text(
    css(".table-field"),
    "The properties' headings come first, along the top, and so do names, down the side. Leave the corner blank, or write “name” or “object” there.",
  )
  for (text, corner) in [
    ("P, 1, 0\nQ, 0, 1\nR, 1, 1", "P"),
    ("A, B, C\n1, 0, 1\n0, 1, 1", "A"),
    ("a\tb\tc\nG\tx\t\t\nH\t\tx\t", "a"),
  ] {
    tab.type("Table", text)
    press_each(tab, ["Start exploring"])
    expect alert(tab)
      == "The table's first cell is “{corner}”. Headings come first, along the top, and so do names, down the side. Leave the corner between them blank, or write “name” or “object” there."
  }

  tab.type("Table", "\ta\tb\tc\nG\tx\t\t\nH\t\tx\t")
  press_each(tab, ["Start exploring"])
  expect marks(tab, "G") == "x.." and marks(tab, "H") == ".x." and counts(tab)[1] == "10"
  start_from(tab, "Numbers", "name, even\n0, 1\n1, 0")
  expect table_names(tab) == ["0", "1"] and marks(tab, "0") == "x" and marks(tab, "1") == "."
}

test "a colleague can open a saved file, unless it contradicts itself" {
  tab = open_midway()
  press_each(tab, ["Finite groups", "Save to a file"])
  saved = tab.downloads()[0].text()

  other = open_tab("/", browser: "colleague")
  other.add_file("good.json", "application/json", saved.bytes)
  other.add_file("bad.json", "application/json", saved.replace(`"bits":96`, `"bits":64`).bytes)
  press_each(other, ["New", "From a saved file"])
  other.type(css("input[type=file]"), "bad.json")
  expect alert(other).starts_with("That isn't an exploration")
  other.type(css("input[type=file]"), "good.json")
  expect other.texts(css(".ledger .math")) == tab.texts(css(".ledger .math"))
  expect conjecture(other) == "Every group that is supersolvable is metabelian."
}

test "a file that was merged by hand has each answer listed once" {
  tab = open_midway()
  answers = tab.texts(css(".ledger li"))
  press_each(tab, ["Finite groups", "Save to a file"])
  merged = tab.downloads()[0]
    .text()
    .replace(`"accepted":[`, `"accepted":[{"premises":{"bits":64},"conclusion":{"has":5}},`)
    .replace(`"left_open":[`, `"left_open":[{"premises":{"bits":32},"conclusion":{"has":6}},`)
  tab.add_file("merged.json", "application/json", merged.bytes)
  press_each(tab, ["New", "From a saved file"])
  tab.type(css("input[type=file]"), "merged.json")
  expect tab.count(css("dialog")) == 0 and tab.texts(css(".ledger li")) == answers
  press_each(tab, ["Results"])
  expect tab.texts(css(".open .math")) == ["solvable ⇒ metabelian?"]
}

test "a property that begins with the variable a is shown whole, everywhere" {
  names: List<Text> = ["a b = b a", "a a = a"]
  tab = open_tab("/")
  start_from(tab, "Magmas", "name, a b = b a, a a = a\nP, 1, 1\nQ, 1, 0\nR, 0, 0")
  press_each(tab, ["Proved"])
  expect exported(tab).lines().has("- a a = a ⇒ a b = b a")
  expect tab.texts(css(".implications .math")) == ["a a = a ⇒ a b = b a"]
  press_each(tab, ["Look up"])
  expect tab.texts(css(".findings label")) == names and tab.texts(css(".node")) == names
  press_each(tab, ["Explore", "Paste rows"])
  expect tab.texts(css("th.property")) == names
  tab.paste("Table", "name, b = b a\nS, 1")
  expect alert(tab) == "The heading “b = b a” isn't one of the properties."
  tab.type("Table", "name, a b = b a\nS, 1")
  press_each(tab, ["Save to the table"])
  expect marks(tab, "S") == "x?"
}

test "a heading leaves off an article only before words, but the objects' word always does" {
  tab = open_tab("/")
  press_each(tab, ["New", "From a table"])
  tab.type("Each example is a…", "a C*-algebra")
  tab.paste(
    "Table",
    "name, a field, a Bézout domain, an M-group, a ∈ Z(G), a b = a, b = a\nP, 1, 1, 1, 1, 1, 1",
  )
  press_each(tab, ["Start exploring"])
  expect alert(tab) == ""
  expect tab.texts(css("th.property"))
    == ["field", "Bézout domain", "M-group", "a ∈ Z(G)", "a b = a", "b = a"]
  expect conjecture(tab).starts_with("Every C*-algebra ")
}
