import test_tabs { css }
import ../steps { conjecture, open_midway, press_each }

with test_tabs

test "the ledger lists the theorems and the open questions" {
  tab = open_midway()
  expect tab.texts(css(".ledger .tag")) == ["Theorem 1", "Theorem 2", "Open"]
  expect tab.texts(css(".ledger .math"))
    == ["metabelian ⇒ solvable", "supersolvable ⇒ solvable", "solvable ⇒ metabelian"]
}

test "a theorem that's withdrawn is asked again, and a double click withdraws only one" {
  tab = open_midway()
  tab.double_click("Withdraw Theorem 1")
  expect conjecture(tab) == "Every group that is metabelian is solvable."
  expect tab.texts(css(".ledger .math")) == ["supersolvable ⇒ solvable", "solvable ⇒ metabelian"]
}

test "an open question leaves the ledger once it's refuted" {
  tab = open_midway()
  press_each(tab, ["Give me a hint", "Enter it", "Save to the table"])
  expect tab.texts(css(".ledger .tag")) == ["Theorem 1", "Theorem 2"]
}
