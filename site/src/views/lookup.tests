import test_tabs { BrowserTab, css, open_tab }
import ../steps {
  add_example, assume, conjecture, open_midway, press_each, prove_each, start_from, take_up,
}

with test_tabs

fn findings(tab: BrowserTab) -> List<Text> {
  reasons = tab.texts(css(".findings small"))
  var lines = List<Text>()
  for at, verdict in tab.texts(css(".verdict")) { lines.push("{verdict} {reasons[at]}".trim()) }
  lines
}

test "each property gets a verdict and a reason, and an open question forces nothing" {
  tab = open_midway()
  press_each(tab, ["Look up"])
  expect tab.is_checked("supersolvable")
  expect findings(tab) == [
    "not forced see C₂ × C₂, S₃ and Q₈",
    "not forced see S₃ and Q₈",
    "not forced see C₆ and S₃",
    "not forced see S₃",
    "assumed",
    "forced by Theorem 2",
    "unsettled Take it up",
    "not forced see C₆, C₂ × C₂, S₃ and Q₈",
    "not forced see C₂, C₆, C₂ × C₂, S₃ and Q₈",
    "yes see C₂, C₆, C₂ × C₂, S₃ and Q₈",
  ]
  expect tab.texts(css(".node.as-proved")) == ["solvable"]
  expect tab.texts(css(".node.as-unsettled")) == ["metabelian"]
}

test "any unsettled statement can be taken up, and a chain of theorems is cited" {
  tab = open_midway()
  take_up(tab, "solvable + perfect ⇒ impossible")
  expect conjecture(tab) == "No group is solvable and perfect."
  press_each(tab, ["Proved", "Look up", "perfect"])
  expect findings(tab).last() == "impossible by Theorems 2 and 3"
}

test "a special case of an open question can be proved, and the question stays open" {
  tab = open_midway()
  prove_each(tab, ["solvable + simple ⇒ metabelian"])
  expect tab.texts(css(".ledger .math"))[2..]
    == ["solvable + simple ⇒ metabelian", "solvable ⇒ metabelian"]
}

test "a refuted statement's note is beside its verdict" {
  tab = open_tab("/")
  tab.type("Note", "Try order 24.")
  press_each(tab, ["Leave open"])
  add_example(tab, "S₄", ["solvable: Yes", "No to the rest"])
  assume(tab, ["solvable"])
  expect findings(tab)[6] == "not forced see S₄"
  expect tab.texts(css(".findings li:nth-child(7) .note")) == ["Try order 24."]
  expect tab.count(css(".note")) == 1
}

type Fate = waiting | left_open | accepted | follows | refuted

table verdict_after(fate: Fate, is_about_c: Bool) -> Str {
  :waiting or :left_open | _     => "unsettled"
  :accepted or :follows  | true  => "forced"
  :accepted or :follows  | false => "impossible"
  :refuted               | true  => "not forced"
  :refuted               | false => "yes"
}

test "a note is beside its own verdict, whatever has become of its statement" {
  set_time_limit(120s)
  (fate, conclusion) = (each(Fate.all), each("C", "impossible"))
  formula = "A + B ⇒ {conclusion}"
  tab = open_tab("/")
  start_from(tab, "Mine", "name,A,B,C\nP,0,0,0")
  take_up(tab, formula)
  tab.type("Note", "Ask Emmy.")
  match fate {
    :waiting => {}
    :left_open => press_each(tab, ["Leave open"])
    :accepted => press_each(tab, ["Proved"])
    :follows => prove_each(tab, ["A ⇒ {conclusion}"])
    :refuted => add_example(tab, "Q", ["A: Yes", "B: Yes", "C: No"])
  }

  assume(tab, ["A", "B"])
  row = if conclusion == "C" {
    css(".findings li:nth-child(3) > :is(.verdict, .note)")
  } else {
    css(".existence > :is(.verdict, .note)")
  }

  expect tab.texts(row) == [verdict_after(fate, conclusion == "C"), "Ask Emmy."]
  expect tab.count(css(".note")) == 1
  assume(tab, ["A"])
  expect tab.count(css(".note")) == 0
}
