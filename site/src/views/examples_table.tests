import test_tabs { BrowserTab, css, open_tab }
import ../steps {
  add_example, alert, assume, doubts, exported, marks, open_abc, open_copy, press_each, prove_each,
}

with test_tabs

fn warning(tab: BrowserTab) -> Text { tab.texts(css(".doubts")).join(" | ") }

// S₄ is called metabelian on the strength of a theorem that has been withdrawn.
fn open_with_wrong_s4() -> BrowserTab {
  tab = open_tab("/")
  press_each(tab, ["Proved"])
  add_example(tab, "S₄", ["solvable: Yes", "No to the rest"])
  expect doubts(tab).is_empty() and warning(tab) == ""
  press_each(tab, ["Withdraw Theorem 1"])
  tab
}

test "a cell that a withdrawn theorem filled in is marked and named, until it's answered" {
  tab = open_with_wrong_s4()
  tab.reload()
  expect doubts(tab) == ["S₄ metabelian"] and marks(tab, "S₄") == ".....xx.."
  expect warning(tab).starts_with("Check S₄.")
  expect exported(tab).contains("\n\nCheck S₄.") and warning(tab).starts_with("Check S₄.")

  press_each(tab, ["Explore", "Correct S₄"])
  expect tab.texts(css(".undecided .math")) == ["metabelian"]
  press_each(tab, ["Save to the table"])
  expect alert(tab) == "Answer yes or no for “metabelian”."
  press_each(tab, ["metabelian: No", "Save to the table"])
  expect doubts(tab).is_empty() and warning(tab) == "" and marks(tab, "S₄") == ".....x..."
  assume(tab, ["solvable"])
  expect tab.texts(css(".verdict"))[6] == "not forced"
  expect not exported(tab).contains("Check") and warning(tab) == ""
}

test "a cell is in doubt just while the example's own cells and the theorems don't force it" {
  tab = open_abc()
  prove_each(tab, ["A ⇒ C", "B ⇒ C", "A ⇒ B"])
  add_example(tab, "T", ["A: Yes"])
  add_example(tab, "U", ["C: No"])
  press_each(tab, ["Withdraw Theorem 1"])
  expect doubts(tab).is_empty()
  press_each(tab, ["Withdraw Theorem 2"])
  expect doubts(tab) == ["T B", "T C", "U A"] and warning(tab).starts_with("Check T and U.")
  prove_each(tab, ["A ⇒ B"])
  expect doubts(tab).is_empty()
}

test "a saved file remembers which cells were filled in" {
  tab = open_with_wrong_s4()
  open_copy(tab)
  expect tab.is_disabled("Undo") and doubts(tab) == ["S₄ metabelian"]
}

test "a cell stays filled in through a correction, unless it's chosen there" {
  tab = open_abc()
  prove_each(tab, ["A ⇒ C", "A ⇒ B"])
  add_example(tab, "T", ["A: Yes"])
  press_each(tab, ["Correct T"])
  expect tab.texts(css(".choices small")) == ["", "by Theorem 2", "by Theorem 1"]
  press_each(tab, ["B: Yes", "Save to the table", "Withdraw Theorem 2", "Withdraw Theorem 1"])
  expect doubts(tab) == ["T C"]
}

test "the cells of a hint are the example's own, even those that a theorem forces" {
  tab = open_tab("/")
  prove_each(tab, ["supersolvable ⇒ metabelian"])
  press_each(tab, ["Give me a hint", "Enter it", "Save to the table", "Withdraw Theorem 1"])
  expect marks(tab, "S₄") == ".....x..." and doubts(tab).is_empty()
}

test "removing a property puts no cell in doubt, and the rest still hang on their theorems" {
  tab = open_abc()
  prove_each(tab, ["B ⇒ C", "A ⇒ B"])
  add_example(tab, "T", ["A: Yes"])
  press_each(tab, ["Change A", "Remove"])
  expect doubts(tab).is_empty()
  press_each(tab, ["Withdraw Theorem 1"])
  expect doubts(tab) == ["T C"]
}
