import test_tabs { css, open_tab }
import ../steps { counts, press_each }

with test_tabs

test "the keys answer, undo and redo" {
  tab = open_tab("/")
  tab.press("o")
  tab.press("p")
  expect tab.texts(css(".ledger .tag")) == ["Theorem 1", "Open"]
  tab.press("ctrl+z")
  expect tab.texts(css(".ledger .tag")) == ["Open"]
  tab.press("ctrl+shift+z")
  tab.press("c")
  expect tab.texts(css(".wanted"))
    == ["Wanted: any group that is supersolvable, but is not solvable."]
  expect tab.value("Name") == ""
}

test "a key that's held down answers once" {
  tab = open_tab("/")
  tab.key_down("p")
  tab.key_repeat("p")
  tab.key_up("p")
  expect tab.texts(css(".ledger .tag")) == ["Theorem 1"]
}

test "a key doesn't answer from a field, a menu, a dialog or another screen" {
  tab = open_tab("/")
  tab.press_in("Note", "p")
  press_each(tab, ["Finite groups"])
  tab.press("p")
  tab.press("escape")
  press_each(tab, ["How it works"])
  tab.press("p")

  // This button goes when it's pressed, and takes the focus with it.
  press_each(tab, ["Got it", "Counterexample", "No to the rest"])
  tab.press("p")
  press_each(tab, ["Cancel", "Results"])
  tab.press("p")
  expect counts(tab)[0] == "0"
}

test "a half-written note waits while you look at something else" {
  tab = open_tab("/")
  tab.type("Note", "By induction")
  press_each(tab, ["Look up", "Explore", "metabelian ⇒ solvable"])
  expect tab.value("Note") == ""
  press_each(tab, ["solvable ⇒ metabelian"])
  tab.press("p")
  expect tab.texts(css(".ledger small")) == ["By induction"]
}
