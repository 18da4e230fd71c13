import test_tabs { css, open_tab }

with test_tabs

test "the first conjecture comes with its evidence" {
  tab = open_tab("/")
  expect tab.texts(css(".statement")) == ["Every group that is solvable is metabelian."]
  expect tab.texts(css(".grounds"))
    == ["It holds for the 6 examples that put it to the test: C₂, C₆, C₂ × C₂, S₃, Q₈ and A₄."]
}

test "the table shows each example's properties" {
  tab = open_tab("/")
  expect tab.texts(css("th.property")) == [
    "cyclic", "abelian", "p-group", "nilpotent", "supersolvable", "solvable", "metabelian",
    "simple", "perfect",
  ]
  expect tab.texts(css("th.as-premise")) == ["solvable"]
  expect tab.texts(css("th.as-conclusion")) == ["metabelian"]
  expect tab.texts(css(".examples .name")) == ["C₂", "C₆", "C₂ × C₂", "S₃", "Q₈", "A₄", "A₅"]
  expect tab.texts(css(".examples .mark"))[9..18].join(" ") == "yes yes no yes yes yes yes no no"
}

test "each answer brings the next conjecture" {
  tab = open_tab("/")
  tab.click("Leave open")
  expect tab.texts(css(".statement")) == ["Every group that is metabelian is solvable."]
  tab.click("Proved")
  expect tab.texts(css(".statement")) == ["Every group that is supersolvable is solvable."]
}

test "a double click answers only one conjecture" {
  tab = open_tab("/")
  tab.double_click("Leave open")
  expect tab.texts(css(".statement")) == ["Every group that is metabelian is solvable."]
}
