import test_tabs { css, open_tab }
import ../steps {
  add_example, alert, conjecture, counts, enter_s4, filled_in, marks, open_midway, press_each,
  prove_each, rename_exploration, table_names, unknown,
}

with test_tabs

test "a counterexample joins the table, and the next conjecture appears" {
  tab = open_tab("/")
  enter_s4(tab)
  expect marks(tab, "S₄") == ".....x..."
  expect conjecture(tab) == "Every group that is metabelian is solvable."
  expect tab.count(css("dialog")) == 0
}

test "the form can't describe something that obeys the conjecture" {
  tab = open_tab("/")
  tab.click("Counterexample")
  expect tab.texts(css(".wanted")) == ["Wanted: any group that is solvable, but is not metabelian."]
  expect tab.is_disabled("solvable: No") and tab.is_disabled("metabelian: Yes")
  expect tab.is_enabled("cyclic: Yes")
}

test "a form says that its blanks will be unknown, but needs a name of its own" {
  tab = open_tab("/")
  press_each(tab, ["Counterexample", "cyclic: No"])
  expect tab.has_text(css(".unknown-count"), "6 blanks will be saved as unknown.")
  press_each(tab, ["No to the rest", "Save to the table"])
  expect not tab.has_text(css(".unknown-count"), "unknown")
  expect alert(tab) == "Give it a name."
  tab.type("Name", " S₃ ")
  expect alert(tab) == ""
  press_each(tab, ["Save to the table"])
  expect alert(tab) == "The table already has that name."
  tab.press("escape")
  expect table_names(tab).size == 7
  expect conjecture(tab) == "Every group that is solvable is metabelian."
}

test "a counterexample's blanks are unknown, except while theorems fill them in" {
  tab = open_tab("/")
  expect counts(tab)[1] == "805"
  press_each(tab, ["Counterexample"])
  tab.type("Name", "S₄")
  press_each(tab, ["Save to the table"])
  expect marks(tab, "S₄") == "?????x.??" and counts(tab)[1] == "806"
  prove_each(tab, ["abelian ⇒ metabelian", "cyclic ⇒ abelian"])
  expect marks(tab, "S₄") == "..???x.??" and filled_in(tab) == ["S₄ cyclic", "S₄ abelian"]
  press_each(tab, ["Withdraw Theorem 1"])
  tab.reload()
  expect marks(tab, "S₄") == "?????x.??" and tab.count(css(".alert")) == 0
}

test "a correction can take an answer back, and what only that refuted is asked again" {
  tab = open_tab("/")
  press_each(tab, ["Correct A₅", "solvable: No", "Save to the table"])
  expect unknown(tab) == ["A₅ solvable"] and conjecture(tab) == "Every group is solvable."
}

test "theorems fill in what they force, and are cited" {
  tab = open_midway()
  press_each(tab, ["Counterexample"])
  expect tab.attribute("solvable: Yes", "aria-pressed") == "true"
  expect tab.texts(css(".choices small", text: "by Theorem 2")).size == 1
  tab.type("Name", "W")
  press_each(tab, ["p-group: Yes", "nilpotent: Yes", "No to the rest", "Save to the table"])
  expect marks(tab, "W") == "..xxxx..."
}

test "a counterexample that breaks a theorem is refused until it's put right" {
  tab = open_midway()
  press_each(tab, ["Counterexample", "No to the rest", "solvable: No"])
  expect alert(tab).contains("Theorem 2. Every group that is supersolvable is solvable.")
  expect not alert(tab).contains("Theorem 1")
  tab.type("Name", "W")
  tab.press("enter")
  expect tab.is_disabled("Save to the table") and not table_names(tab).has("W")
  press_each(tab, ["solvable: No", "Save to the table"])
  expect marks(tab, "W") == "....xx..."
}

test "an example can be added at any time, and refutes what it can" {
  tab = open_tab("/")
  add_example(tab, "S₄", ["solvable: Yes", "No to the rest"])
  expect conjecture(tab) == "Every group that is metabelian is solvable."
}

test "a mistaken theorem can be withdrawn without leaving the form" {
  tab = open_tab("/")
  press_each(tab, ["Proved", "Add example", "solvable: Yes", "metabelian: No"])
  tab.type("Name", "S₄")
  press_each(tab, ["Theorem 1 is wrong", "No to the rest", "Save to the table"])
  expect marks(tab, "S₄") == ".....x..." and counts(tab)[0] == "0"
}

test "an example can be corrected, but not so that it breaks a theorem" {
  tab = open_midway()
  press_each(tab, ["Correct A₄", "solvable: No"])
  expect alert(tab).contains("Theorem 1.") and tab.is_disabled("Save to the table")
  press_each(tab, ["solvable: Yes", "metabelian: No"])
  tab.type("Name", "S₄")
  press_each(tab, ["Save to the table"])
  expect table_names(tab)[5..] == ["S₄", "A₅"] and marks(tab, "S₄") == ".....x..."
}

test "removing an example brings back what only it refuted" {
  tab = open_tab("/")
  press_each(tab, ["Correct A₅", "Remove"])
  expect table_names(tab).size == 6 and conjecture(tab) == "Every group is solvable."
}

test "the form goes if another tab changes the columns" {
  (one, other) = (open_tab("/"), open_tab("/"))
  press_each(one, ["Counterexample"])
  expect one.count(css("dialog")) == 1
  press_each(other, ["Change cyclic", "Remove"])
  expect one.count(css("dialog")) == 0
}

test "the form can't write over another tab's correction" {
  (one, other) = (open_tab("/"), open_tab("/"))
  press_each(one, ["Correct A₄"])
  one.type("Description (optional)", "Even permutations")
  press_each(other, ["Correct A₄", "supersolvable: Yes", "Save to the table"])
  if one.is_visible("Save to the table") { press_each(one, ["Save to the table"]) }
  expect marks(one, "A₄") == "....xxx.."
}

test "the form keeps what was entered if another tab renames the objects" {
  (one, other) = (open_tab("/"), open_tab("/"))
  press_each(one, ["Counterexample"])
  one.type("Name", "S₄")
  rename_exploration(other, noun: "finite group")
  expect one.count(css("dialog")) == 1 and one.value("Name") == "S₄"
}
