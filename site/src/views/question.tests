import test_tabs { css, open_tab }
import ../steps { marks, press_each }

with test_tabs

test "a hint names a counterexample, and fills in the form" {
  tab = open_tab("/")
  press_each(tab, ["Give me a hint"])
  expect tab.texts(css(".hint span")) == ["Think about S₄ · The rotations of a cube"]
  press_each(tab, ["Enter it", "Save to the table"])
  expect marks(tab, "S₄") == ".....x..."

  // The next conjecture's hint waits to be asked for.
  press_each(tab, ["Give me a hint"])
  expect tab.is_visible("Nothing on the reference shelf refutes this, though that is no proof.")
}
