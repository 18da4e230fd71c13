import test_tabs { css, open_tab }
import ./steps { conjecture, exported, open_midway, press_each, start_from, suspects, table_names }

with test_tabs

test "the first conjecture comes with its evidence" {
  tab = open_tab("/")
  expect conjecture(tab) == "Every group that is solvable is metabelian."
  expect tab.texts(css(".grounds"))
    == ["It holds for the 6 examples that put it to the test: C₂, C₆, C₂ × C₂, S₃, Q₈ and A₄."]
}

test "the table shows each example's properties" {
  tab = open_tab("/")
  expect tab.texts(css("th.property")) == [
    "cyclic", "abelian", "p-group", "nilpotent", "supersolvable", "solvable", "metabelian",
    "simple", "perfect",
  ]
  expect tab.texts(css("th.as-premise")) == ["solvable"]
  expect tab.texts(css("th.as-conclusion")) == ["metabelian"]
  expect table_names(tab) == ["C₂", "C₆", "C₂ × C₂", "S₃", "Q₈", "A₄", "A₅"]
  expect tab.texts(css(".examples .mark"))[9..18].join(" ") == "yes yes no yes yes yes yes no no"

  // The conclusion is highlighted in the six solvable groups, which leaves out A₅.
  expect tab.texts(css(".mark.evidence.as-conclusion")) == List.filled(6, "yes")
}

test "each answer brings the next conjecture" {
  tab = open_tab("/")
  tab.click("Leave open")
  expect conjecture(tab) == "Every group that is metabelian is solvable."
  tab.click("Proved")
  expect conjecture(tab) == "Every group that is supersolvable is solvable."
}

test "the first session in README.md runs as it's shown there" {
  tab = open_tab("/")
  press_each(tab, ["New", "From a table"])
  tab.type("Title", "Small groups")
  tab.type("Each example is a…", "group")
  tab.paste("Table", "name, cyclic, abelian, solvable\nC2, 1, 1, 1\nS3, 0, 0, 1\nA5, 0, 0, 0")
  press_each(tab, ["Start exploring"])
  expect conjecture(tab) == "Every group that is cyclic is abelian."
  press_each(tab, ["Proved"])
  expect conjecture(tab) == "Every group that is abelian is cyclic."
  press_each(tab, ["Counterexample", "solvable: Yes"])
  tab.type("Name", "V4")
  press_each(tab, ["Save to the table"])
  expect conjecture(tab) == "Every group that is abelian is solvable."
  press_each(tab, ["Leave open"])
  expect conjecture(tab) == "Every group that is cyclic is solvable."
  press_each(tab, ["Proved"])
  expect tab.is_visible("Exploration complete ∎")
  expect exported(tab) == """
    # Small groups

    Every statement follows from these implications or is refuted by one of these examples, unless it is an open question or a special case of one.

    ## Implications

    - cyclic ⇒ abelian + solvable

    ## Separating examples

    - C2 is cyclic
    - S3 is solvable, but is not abelian
    - A5 is not solvable
    - V4 is abelian, but is not cyclic

    ## Open questions

    - abelian ⇒ solvable?

    """
}

test "a double click answers only one conjecture" {
  tab = open_tab("/")
  tab.double_click("Leave open")
  expect conjecture(tab) == "Every group that is metabelian is solvable."
}

test "every screen fits a phone, even with the largest table and long names" {
  set_time_limit(5m)
  var table = List.filled_by(16, at => ",a rather long name for property {at}").join("")
  for row in 0..60 {
    marks = List.filled_by(16, at => if (row * 7919 + 13) * (at + 3) % 11 < 6 { ",x" } else { "," })
    table.add("\nan example with a rather long name {row}{marks.join("")}")
  }

  tab = open_tab("/")
  tab.resize(390, 800)
  press_each(tab, ["New", "From a table"])
  tab.type("Title", "A title that goes on for much longer than there is room for")
  tab.type("Table", table)
  for button in ["Start exploring", "Proved", "Leave open", "Look up", "Results"] {
    press_each(tab, [button])
    expect not tab.overflows_horizontally(css("html"))
  }

  // That is 16 × 2¹⁵ implications, and 2¹⁶ statements that something is impossible.
  expect tab.is_visible("Of 589,824 possible statements:")
}

test "the last of 200 examples that might break a statement can be picked, even on a phone" {
  set_time_limit(5m)
  names = List.filled_by(200, row => "an example with a rather long name {row}")
  tab = open_tab("/")
  tab.resize(390, 800)
  start_from(tab, "Large", "name,red\n{names.map(name => "{name},?").join("\n")}")
  expect suspects(tab) == names and not tab.overflows_horizontally(css("html"))
  press_each(tab, ["Pick {names[199]}", "Save to the table"])
  expect tab.texts(css(".outcome b")) == ["{names[199]} refuted 1 statement."]
  expect tab.is_visible("200 examples") and suspects(tab) == names[..199]
  press_each(tab, ["Leave open"])
  expect tab.count(css(".gaps li")) == 199 and not tab.overflows_horizontally(css("html"))
}

test "nothing breaks when every property and example has been removed" {
  tab = open_tab("/")
  start_from(tab, "Toys", "name,red\nball,x")
  press_each(tab, ["Change red", "Remove", "Look up", "Results"])
  expect tab.texts(css(".witnesses .math")) == ["ball exists"]
  press_each(tab, ["Explore", "Correct ball", "Remove", "Proved"])
  expect tab.texts(css(".implications .math")) == ["any object ⇒ impossible"]
}

test "clicking and typing at random never breaks the page" {
  set_time_limit(120s)
  open_midway().run_random_steps(70)
}
