import test_tabs { css, open_tab }
import ../steps { add_example, counts, enter_s4, open_pqr, press_each, prove_each }

with test_tabs

test "the counts and the bar follow the answers" {
  tab = open_tab("/")
  expect tab.texts(css(".progress li"))
    == ["Of 2,816 possible statements:", "0 proved", "805 refuted", "2,011 unsettled"]
  press_each(tab, ["Leave open"])
  expect counts(tab) == ["0", "805", "2,011"]
  expect tab.texts(css(".outcome p"))
    == ["Left open: solvable ⇒ metabelian. Nothing will be deduced from it."]

  // Each of the 2⁷ sets of other premises can be added to "metabelian ⇒ solvable".
  press_each(tab, ["Proved"])
  expect counts(tab) == ["128", "805", "1,883"]
  expect tab.attribute(css(".bar .proved"), "style") == "flex-grow: 128;"
  expect tab.texts(css(".outcome p")) == ["Theorem 1 settled 128 statements."]
}

test "a proof names the other conjectures that it took off the queue" {
  tab = open_tab("/")
  press_each(tab, ["Leave open", "Proved", "Leave open", "Proved", "Proved"])
  expect tab.texts(css(".struck li")) == ["nilpotent ⇒ solvable", "nilpotent ⇒ metabelian"]
}

test "a proof that fills in a cell marks what that refuted as refuted" {
  tab = open_pqr()
  prove_each(tab, ["B ⇒ A", "A ⇒ B"])
  expect tab.texts(css(".struck .is-refuted")) == ["B ⇒ C"]
  prove_each(tab, ["C ⇒ A"])
  expect tab.texts(css(".struck li")) == ["C ⇒ B"] and tab.count(css(".is-refuted")) == 0
}

test "a counterexample says what it refuted" {
  tab = open_tab("/")
  enter_s4(tab)

  // The new one is "solvable + simple ⇒ metabelian".
  expect tab.texts(css(".outcome p")) == ["S₄ refuted 1 statement. It raised 1 new conjecture."]
}

test "an example that's like one in the table refutes nothing new" {
  tab = open_tab("/")
  add_example(tab, "A₆", ["simple: Yes", "perfect: Yes", "No to the rest"])
  expect tab.texts(css(".outcome p")) == ["A₆ is in the table, but refutes nothing new."]
}
