import random
import test_tabs { css, open_tab }
import ../steps { open_midway, press_each, start_from }

with test_tabs

test "the map draws what's proved, open and conjectured, and picks out the current conjecture" {
  tab = open_midway()
  arrows = [
    "cyclic ⇒ abelian: conjectured",
    "abelian ⇒ nilpotent: conjectured",
    "p-group ⇒ nilpotent: conjectured",
    "nilpotent ⇒ supersolvable: conjectured",
    "supersolvable ⇒ metabelian: conjectured",
    "supersolvable ⇒ solvable: proved",
    "metabelian ⇒ solvable: proved",
    "solvable ⇒ metabelian: open",
    "perfect ⇒ simple: conjectured",
  ]

  expect tab.count(css(".arrow")) == arrows.size
  for arrow in arrows {
    expect tab.count(css(`.arrow[aria-label="` + arrow + `"]`)) == 1
  }

  expect tab.count(css(".arrow.is-proved")) == 2
  expect tab.texts(css(".node.as-premise")) == ["supersolvable"]
  expect tab.texts(css(".node.as-conclusion")) == ["metabelian"]
}

test "the map on Results is drawn at its full size on a laptop, with 14 or 16 properties" {
  set_time_limit(120s)
  (width, height) = each((14, 6), (16, 10))
  var rng = random.new(1), table = List.filled_by(width, at => ",supersolvable {at}").join("")
  for row in 0..height {
    table.add("\nG{row}")
    for _ in 0..width { table.add([",1", ",1", ",0", ",0", ",?"][rng.below(5)]) }
  }

  tab = open_tab("/")
  tab.resize(1280, 720)
  start_from(tab, "Wide", table)
  tab.type("Note", "See Lang.")
  press_each(tab, ["Proved", "Results"])

  // A box is 30 pixels high when its name is 16, and a note's text is smaller than that.
  expect tab.bounding_boxes(css(".node rect")).all(box => box.height.round() == 30.0)
  expect tab.bounding_box(css(".implications small")).height < 20.0
}
