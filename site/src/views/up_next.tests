import test_tabs { css, open_tab }
import ../steps { conjecture, press_each }

with test_tabs

test "the queue lists what comes after the current conjecture" {
  tab = open_tab("/")
  expect tab.texts(css(".up-next li"))[..3]
    == ["metabelian ⇒ solvable", "supersolvable ⇒ solvable", "supersolvable ⇒ metabelian"]
  expect tab.count(css(".up-next li")) == 5
  press_each(tab, ["Show more", "Show more", "Show more"])
  expect tab.is_visible("{tab.count(css(".up-next li"))} more in the queue")
  press_each(tab, ["Show fewer"])
  expect tab.count(css(".up-next li")) == 5
}

test "a conjecture can be taken out of turn, and then the queue goes on" {
  tab = open_tab("/")
  tab.type("Note", "This is about the first one.")
  press_each(tab, ["supersolvable ⇒ solvable"])
  expect conjecture(tab) == "Every group that is supersolvable is solvable."
  expect tab.value("Note") == ""
  press_each(tab, ["Proved"])
  expect conjecture(tab) == "Every group that is solvable is metabelian."
}
