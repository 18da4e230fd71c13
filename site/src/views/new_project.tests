import test_tabs { css, open_tab }
import ../steps { alert, conjecture, marks, open_midway, press_each, table_names }

with test_tabs

test "an exploration that has only properties begins by asking for any example" {
  tab = open_tab("/")
  press_each(tab, ["New", "Start exploring"])
  expect alert(tab) == "It needs at least one property."
  tab.type("Each example is a…", "graph")
  tab.type(css("#names"), "planar, has a cycle")
  press_each(tab, ["Start exploring"])
  expect tab.texts(css("th.property")) == ["planar", "has a cycle"]
  expect conjecture(tab) == "There is no graph at all."
  expect tab.is_visible("There are no examples yet.")
  press_each(tab, ["Results"])
  expect tab.is_visible("The table is empty.")
  press_each(tab, ["Keep going", "Counterexample", "planar: Yes", "has a cycle: Yes"])
  tab.type("Name", "K₃")
  press_each(tab, ["Save to the table"])
  expect conjecture(tab) == "Every graph is planar."
}

test "a pasted table that has a mistake stays in the form to be put right" {
  tab = open_tab("/")
  press_each(tab, ["New", "From a table"])
  tab.type("Title", "Graphs")
  tab.type("Table", "\ta tree\tplanar\nP₂\tx\tx\nK₄\t\tmaybe")
  press_each(tab, ["Start exploring"])
  expect alert(tab) == "In the row of “K₄”, “maybe” is neither yes nor no."
  expect tab.value("Table").contains("P₂")
  tab.add_file("graphs.csv", "text/csv", ",a tree,planar\nP₂,x,x\nK₄,,x\nK₅,,".bytes)
  tab.type(css("input[type=file]"), "graphs.csv")
  press_each(tab, ["Start exploring"])
  expect marks(tab, "K₄") == ".x"
  expect conjecture(tab) == "Every object that is a tree is planar."

  press_each(tab, ["Graphs", "Delete this one…", "Cancel"])
  expect table_names(tab) == ["P₂", "K₄", "K₅"]
  press_each(tab, ["Graphs", "Delete this one…", "Delete", "Finite groups"])
  expect tab.texts(css("[role=menuitemradio]"))
    == ["Finite groups", "Commutative rings", "Whole numbers"]
}

test "a colleague can open a saved file, unless it contradicts itself" {
  tab = open_midway()
  press_each(tab, ["Finite groups", "Save to a file"])
  saved = tab.downloads()[0].text()

  other = open_tab("/", browser: "colleague")
  other.add_file("good.json", "application/json", saved.bytes)
  other.add_file("bad.json", "application/json", saved.replace(`"bits":96`, `"bits":64`).bytes)
  press_each(other, ["New", "From a saved file"])
  other.type(css("input[type=file]"), "bad.json")
  expect alert(other).starts_with("That isn't an exploration")
  other.type(css("input[type=file]"), "good.json")
  expect other.texts(css(".ledger .math")) == tab.texts(css(".ledger .math"))
  expect conjecture(other) == "Every group that is supersolvable is metabelian."
}

test "a file that was merged by hand has each answer listed once" {
  tab = open_midway()
  answers = tab.texts(css(".ledger li"))
  press_each(tab, ["Finite groups", "Save to a file"])
  merged = tab.downloads()[0]
    .text()
    .replace(`"accepted":[`, `"accepted":[{"premises":{"bits":64},"conclusion":{"has":5}},`)
    .replace(`"left_open":[`, `"left_open":[{"premises":{"bits":32},"conclusion":{"has":6}},`)
  tab.add_file("merged.json", "application/json", merged.bytes)
  press_each(tab, ["New", "From a saved file"])
  tab.type(css("input[type=file]"), "merged.json")
  expect tab.count(css("dialog")) == 0 and tab.texts(css(".ledger li")) == answers
  press_each(tab, ["Results"])
  expect tab.texts(css(".open .math")) == ["solvable ⇒ metabelian?"]
}
