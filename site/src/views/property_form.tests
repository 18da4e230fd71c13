import test_tabs { css, open_tab }
import ../steps { alert, conjecture, marks, open_midway, press_each, start_from }

with test_tabs

test "a new property gets a column, and brings new conjectures" {
  tab = open_tab("/")
  press_each(tab, ["Add property", "Add to the table"])
  expect alert(tab) == "Give it a name."
  tab.type("Name", " is of even order ")
  press_each(tab, ["C₂", "C₆", "C₂ × C₂", "S₃", "Q₈", "A₄", "A₅", "Add to the table"])
  expect marks(tab, "A₅") == ".......xxx"
  expect conjecture(tab) == "Every group is of even order."
}

test "a property can be renamed, but not to another's name" {
  tab = open_tab("/")
  press_each(tab, ["Change solvable"])
  tab.type("Name", "p-group")
  press_each(tab, ["Rename"])
  expect alert(tab) == "The table already has that name."
  tab.type("Name", "soluble")
  press_each(tab, ["Rename"])
  expect conjecture(tab) == "Every group that is soluble is metabelian."
}

test "removing a property withdraws the theorems that it says it will" {
  tab = open_midway()
  press_each(tab, ["Change metabelian"])
  expect tab.is_visible("Removing it also withdraws Theorem 1.")
  press_each(tab, ["Remove"])
  expect tab.texts(css(".ledger .math")) == ["supersolvable ⇒ solvable"]
  expect marks(tab, "A₄") == ".....x.."
  press_each(tab, ["Undo"])
  expect tab.count(css(".ledger li")) == 3 and marks(tab, "A₄") == ".....xx.."
}

test "an example that's ticked and then unticked lacks the new property" {
  tab = open_tab("/")
  press_each(tab, ["Add property", "C₂", "C₆", "C₂"])
  tab.type("Name", "of order 6")
  press_each(tab, ["Add to the table"])
  expect marks(tab, "C₂").ends_with(".") and marks(tab, "C₆").ends_with("x")
}

test "the dialog goes if another tab deletes its exploration" {
  for button in ["Change cyclic", "Add property"] {
    one = open_tab("/")
    start_from(one, "Mine", "name,cyclic\nC₃,x")
    other = open_tab("/")
    press_each(one, [button])
    expect one.count(css("dialog")) == 1
    press_each(other, ["Mine", "Delete this one…", "Delete"])

    // The groups are shown now, and the dialog would have changed their columns.
    expect one.count(css("dialog")) == 0 and one.count(css("th.property")) == 9
  }
}

test "the dialog goes if another tab replaces its property, but not for any other change" {
  (one, other) = (open_tab("/"), open_tab("/"))
  press_each(one, ["Change cyclic"])
  press_each(other, ["Proved", "Change simple", "Remove"])
  expect one.count(css("dialog")) == 1
  press_each(other, ["Change cyclic", "Remove", "Add property"])
  other.type("Name", "finite")
  press_each(other, ["Add to the table"])
  expect one.count(css("dialog")) == 0 and one.texts(css("th.property")).last() == "finite"
}

test "a dialog that has gone doesn't come back with its property" {
  (one, other) = (open_tab("/"), open_tab("/"))
  press_each(one, ["Change cyclic"])
  press_each(other, ["Change cyclic", "Remove"])
  press_each(one, ["Finite groups", "Commutative rings"])
  press_each(other, ["Undo"])
  press_each(one, ["Commutative rings", "Finite groups"])
  expect one.count(css("dialog")) == 0 and one.is_visible("Change cyclic")
}

test "the dialog says that an open question goes with its property" {
  tab = open_tab("/")
  tab.type("Note", "Ask Emmy.")
  press_each(tab, ["Leave open", "Change metabelian"])
  expect tab.texts(css("dialog p")) == ["Removing it also takes away 1 open question and 1 note."]
}
