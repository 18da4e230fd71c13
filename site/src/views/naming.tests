import test_tabs { css, open_tab }
import ../steps { conjecture, open_midway, press_each, rename_exploration }

with test_tabs

test "an exploration and its objects can be renamed" {
  tab = open_tab("/")
  press_each(tab, ["Finite groups", "Rename…"])
  expect tab.value("Title") == "Finite groups"
  tab.type("Title", " Seminar ")
  tab.type("Each example is a…", "a finite group")
  press_each(tab, ["Rename"])
  tab.reload()
  expect tab.is_visible("Seminar")
  expect conjecture(tab) == "Every finite group that is solvable is metabelian."
}

test "a blank title is Untitled, and a blank word for the objects is object" {
  tab = open_tab("/")
  rename_exploration(tab, title: " ", noun: " ")
  expect tab.texts(css(".subject .math")) == ["Untitled"]
  expect conjecture(tab) == "Every object that is solvable is metabelian."
}

test "Undo takes back a new title, and not the answer before it" {
  tab = open_midway()
  rename_exploration(tab, title: "Seminar")
  press_each(tab, ["Undo"])
  expect tab.count(css(".ledger li")) == 3 and tab.is_visible("Finite groups")
}
