import test_tabs { css }
import ../steps { open_midway }

with test_tabs

test "the map draws what's proved, open and conjectured, and picks out the current conjecture" {
  tab = open_midway()
  arrows = [
    "cyclic ⇒ abelian: conjectured",
    "abelian ⇒ nilpotent: conjectured",
    "p-group ⇒ nilpotent: conjectured",
    "nilpotent ⇒ supersolvable: conjectured",
    "supersolvable ⇒ metabelian: conjectured",
    "supersolvable ⇒ solvable: proved",
    "metabelian ⇒ solvable: proved",
    "solvable ⇒ metabelian: open",
    "perfect ⇒ simple: conjectured",
  ]

  expect tab.count(css(".arrow")) == arrows.size
  for arrow in arrows {
    expect tab.count(css(`.arrow[aria-label="` + arrow + `"]`)) == 1
  }

  expect tab.count(css(".arrow.is-proved")) == 2
  expect tab.texts(css(".node.as-premise")) == ["supersolvable"]
  expect tab.texts(css(".node.as-conclusion")) == ["metabelian"]
}
