import test_tabs { open_tab }
import ../steps { conjecture, press_each }

with test_tabs

test "an exploration and its objects can be renamed" {
  tab = open_tab("/")
  press_each(tab, ["Finite groups", "Rename…"])
  expect tab.value("Title") == "Finite groups"
  tab.type("Title", " Seminar ")
  tab.type("Each example is a…", "a finite group")
  press_each(tab, ["Rename"])
  tab.reload()
  expect tab.is_visible("Seminar")
  expect conjecture(tab) == "Every finite group that is solvable is metabelian."
}
