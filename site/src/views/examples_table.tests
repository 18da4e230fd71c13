import test_tabs { BrowserTab, css, open_tab }
import ../steps {
  add_example, assume, conjecture, counts, filled_in, marks, open_abc, open_copy, open_pqr,
  press_each, prove_each, start_from, take_up, unknown,
}

with test_tabs

// S₄ was called metabelian on the strength of a theorem that has been withdrawn.
fn open_with_wrong_s4() -> BrowserTab {
  tab = open_tab("/")
  press_each(tab, ["Proved"])
  add_example(tab, "S₄", ["solvable: Yes", "No to the rest"])
  expect filled_in(tab) == ["S₄ metabelian"] and marks(tab, "S₄") == ".....xx.."
  press_each(tab, ["Withdraw Theorem 1"])
  tab
}

test "a cell that a withdrawn theorem filled in is unknown, until it's answered" {
  tab = open_with_wrong_s4()
  tab.reload()
  expect marks(tab, "S₄") == ".....x?.." and tab.count(css(".alert")) == 0
  press_each(tab, ["Correct S₄"])
  expect tab.texts(css(".unknown .math")) == ["metabelian"]
  press_each(tab, ["metabelian: No", "Save to the table"])
  expect marks(tab, "S₄") == ".....x..."
  assume(tab, ["solvable"])
  expect tab.texts(css(".verdict"))[6] == "not forced"
}

test "a cell is unknown just while the example's own cells and the theorems don't force it" {
  tab = open_abc()
  prove_each(tab, ["A ⇒ C", "B ⇒ C", "A ⇒ B"])
  add_example(tab, "T", ["A: Yes"])
  add_example(tab, "U", ["C: No"])
  press_each(tab, ["Withdraw Theorem 1"])
  expect filled_in(tab) == ["T B", "T C", "U A", "U B"]
  press_each(tab, ["Withdraw Theorem 2"])
  expect unknown(tab) == ["T B", "T C", "U A"] and filled_in(tab) == ["U B"]
  prove_each(tab, ["A ⇒ B"])
  expect unknown(tab).is_empty()
}

test "a saved file remembers which cells aren't the example's own" {
  tab = open_with_wrong_s4()
  open_copy(tab)
  expect tab.is_disabled("Undo") and unknown(tab) == ["S₄ metabelian"]
}

test "a cell stays filled in through a correction, unless it's chosen there" {
  tab = open_abc()
  prove_each(tab, ["A ⇒ C", "A ⇒ B"])
  add_example(tab, "T", ["A: Yes"])
  press_each(tab, ["Correct T"])
  expect tab.texts(css(".choices small")) == ["", "by Theorem 2", "by Theorem 1"]
  press_each(tab, ["B: Yes", "Save to the table", "Withdraw Theorem 2", "Withdraw Theorem 1"])
  expect unknown(tab) == ["T C"]
}

test "the cells of a hint are the example's own, even those that a theorem forces" {
  tab = open_tab("/")
  prove_each(tab, ["supersolvable ⇒ metabelian"])
  press_each(tab, ["Give me a hint", "Enter it", "Save to the table", "Withdraw Theorem 1"])
  expect marks(tab, "S₄") == ".....x..." and unknown(tab).is_empty()
}

test "removing a property makes no cell unknown, and the rest still hang on their theorems" {
  tab = open_abc()
  prove_each(tab, ["B ⇒ C", "A ⇒ B"])
  add_example(tab, "T", ["A: Yes"])
  press_each(tab, ["Change A", "Remove"])
  expect unknown(tab).is_empty()
  press_each(tab, ["Withdraw Theorem 1"])
  expect unknown(tab) == ["T C"]
}

test "a proof fills in a cell and refutes an open question, until it's withdrawn" {
  tab = open_pqr()
  expect counts(tab) == ["0", "12", "8"]
  take_up(tab, "B ⇒ C")
  press_each(tab, ["Leave open"])
  expect unknown(tab) == ["Q B"]
  prove_each(tab, ["A ⇒ B"])
  expect marks(tab, "Q") == "xx." and filled_in(tab) == ["Q B"] and counts(tab) == ["2", "14", "4"]
  expect tab.texts(css(".ledger .math")) == ["A ⇒ B"]
  assume(tab, ["B"])
  expect tab.texts(css(".findings small"))[2] == "see Q"

  press_each(tab, ["Explore", "Withdraw Theorem 1"])
  expect unknown(tab) == ["Q B"] and tab.texts(css(".ledger .math")) == ["B ⇒ C"]
  prove_each(tab, ["B ⇒ C"])
  expect marks(tab, "Q") == "x.." and filled_in(tab) == ["Q B"]
  expect conjecture(tab) != "Every object that is A is B."
  expect not tab.texts(css(".up-next li")).has("A ⇒ B")
  assume(tab, ["A"])
  expect tab.texts(css(".findings small"))[1] == "see Q"
}

test "a filled-in cell becomes the example's own if removing a property leaves it unforced" {
  tab = open_tab("/")
  start_from(tab, "Mine", "name,A,B,C\nP,1,1,1\nQ,1,?,?\nR,0,0,0")
  prove_each(tab, ["A ⇒ B", "B ⇒ C"])
  press_each(tab, ["Change A", "Remove"])
  expect marks(tab, "Q") == "xx" and filled_in(tab) == ["Q C"]
  press_each(tab, ["Withdraw Theorem 1"])
  expect marks(tab, "Q") == "x?"
}

test "the three kinds of cell last through a reload and a saved file" {
  tab = open_tab("/")
  start_from(tab, "Mine", "name,A,B,C\nQ,1,?,?")
  prove_each(tab, ["A ⇒ B"])
  if each(false, true) { open_copy(tab) } else { tab.reload() }
  expect tab.texts(css(".examples .mark")) == ["yes", "yes, filled in", "unknown"]
  expect tab.count(css(".mark.filled-in")) == 1 and tab.count(css(".mark.unknown")) == 1
}
