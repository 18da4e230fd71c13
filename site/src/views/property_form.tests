import test_tabs { BrowserTab, css, open_tab }
import ../steps {
  add_example, add_property, alert, conjecture, counts, marks, miss, open_abc, open_midway,
  open_pqr, play_out, press_each, prove_each, rename_property, start_from, suspects, table_names,
  take_up, unknown, work_after,
}

with test_tabs

test "a new property gets a column, and brings new conjectures" {
  tab = open_tab("/")
  press_each(tab, ["Add property", "Add to the table"])
  expect alert(tab) == "Give it a name."
  tab.type("Name", " is of even order ")
  for name in table_names(tab) { press_each(tab, ["{name}: Yes"]) }
  press_each(tab, ["Add to the table"])
  expect marks(tab, "A₅") == ".......xxx"
  expect conjecture(tab) == "Every group is of even order."
}

test "a property can be renamed, but not to another's name" {
  tab = open_tab("/")
  rename_property(tab, "solvable", "p-group")
  expect alert(tab) == "The table already has that name."
  tab.type("Name", "soluble")
  press_each(tab, ["Rename"])
  expect conjecture(tab) == "Every group that is soluble is metabelian."
}

test "removing a property withdraws the theorems that it says it will" {
  tab = open_midway()
  press_each(tab, ["Change metabelian"])
  expect tab.is_visible("Removing it also withdraws Theorem 1.")
  press_each(tab, ["Remove"])
  expect tab.texts(css(".ledger .math")) == ["supersolvable ⇒ solvable"]
  expect marks(tab, "A₄") == ".....x.."
  press_each(tab, ["Undo"])
  expect tab.count(css(".ledger li")) == 3 and marks(tab, "A₄") == ".....xx.."
}

test "each example gets yes, no or unknown, and no to the rest changes only the unknown" {
  (last, expected) = each(("S₃: Unknown", "?x.????"), ("No to the rest", ".x....."))
  tab = open_tab("/")
  press_each(tab, ["Add property"])
  expect tab.texts(css(".holders [aria-pressed=true]")) == List.filled(7, "Unknown")
  press_each(tab, ["C₂: Yes", "C₆: Yes", "C₂ × C₂: No", "C₂: Unknown", last])
  tab.type("Name", "of order 6")
  press_each(tab, ["Add to the table"])
  expect table_names(tab).map(name => Text(marks(tab, name)[9..])).join("") == expected
}

test "a new property is unknown for an example that another tab adds meanwhile" {
  (one, other) = (open_tab("/"), open_tab("/"))
  press_each(one, ["Add property", "No to the rest"])
  add_example(other, "A₆", ["No to the rest"])
  one.type("Name", "sporadic")
  press_each(one, ["Add to the table"])
  expect unknown(one) == ["A₆ sporadic"]
}

test "a new property is unknown for an example that another tab renames meanwhile" {
  tab = open_pqr()
  press_each(tab, ["Add property", "P: Yes", "Q: Yes"])
  tab.type("Name", "D")
  if each(true, false) {
    rename_q(open_tab("/"))
  } else {
    miss(tab, work_after(tab, other => rename_q(other)))
  }

  press_each(tab, ["Add to the table"])
  expect table_names(tab) == ["P", "S", "R"]
  expect ["P", "S", "R"].map(name => marks(tab, name)) == ["xxxx", "x?.?", "...?"]
}

fn rename_q(tab: BrowserTab) {
  press_each(tab, ["Correct Q"])
  tab.type("Name", "S")
  press_each(tab, ["Save to the table"])
}

test "a new property with no answers refutes nothing, and raises two conjectures" {
  set_time_limit(120s)
  tab = open_tab("/")
  play_out(tab)
  refuted = counts(tab)[1]
  press_each(tab, ["Explore"])
  add_property(tab, "metacyclic")
  expect unknown(tab) == table_names(tab).map(name => "{name} metacyclic")
  expect counts(tab)[1] == refuted and conjecture(tab) == "Every group is metacyclic."
  expect tab.texts(css(".up-next li")) == ["metacyclic ⇒ impossible"]

  names = table_names(tab)
  expect suspects(tab) == names and names.size == 11
  expect tab.texts(css(".grounds")) == ["No example is known to put it to the test."]
  press_each(tab, ["metacyclic ⇒ impossible"])
  expect suspects(tab) == names
  press_each(tab, ["Pick {names[10]}", "Save to the table"])
  expect table_names(tab) == names and marks(tab, names[10]).ends_with("x")
}

test "the dialog goes if another tab replaces its property, but not for any other change" {
  (one, other) = (open_tab("/"), open_tab("/"))
  press_each(one, ["Change cyclic"])
  press_each(other, ["Proved", "Change simple", "Remove"])
  expect one.count(css("dialog")) == 1
  press_each(other, ["Change cyclic", "Remove"])
  add_property(other, "finite")
  expect one.count(css("dialog")) == 0 and one.texts(css("th.property")).last() == "finite"
}

test "a dialog that has gone doesn't come back with its property" {
  (one, other) = (open_tab("/"), open_tab("/"))
  press_each(one, ["Change cyclic"])
  press_each(other, ["Change cyclic", "Remove"])
  press_each(one, ["Finite groups", "Commutative rings"])
  press_each(other, ["Undo"])
  press_each(one, ["Commutative rings", "Finite groups"])
  expect one.count(css("dialog")) == 0 and one.is_visible("Change cyclic")
}

test "the dialog says that an open question goes with its property" {
  tab = open_tab("/")
  tab.type("Note", "Ask Emmy.")
  press_each(tab, ["Leave open", "Change metabelian"])
  expect tab.texts(css("dialog p")) == ["Removing it also takes away 1 open question and 1 note."]
}

test "what was proved through a property stays proved when it's removed" {
  set_time_limit(120s)
  tab = open_tab("/")
  play_out(tab)
  press_each(tab, ["Explore"])
  before = tab.texts(css(".ledger .math"))
  press_each(tab, ["Change nilpotent"])
  heirs: List<Text> = ["p-group ⇒ supersolvable", "abelian ⇒ supersolvable"]
  expect tab.texts(css("dialog p"))
    == ["Removing it also withdraws Theorems 3, 4 and 5.", "These take their place:"]
  expect tab.texts(css("dialog li")) == heirs
  press_each(tab, ["Remove"])
  expect tab.texts(css(".ledger .math")) == before[..2] + before[5..] + heirs
  expect tab.count(css(".ledger li")) == 9 and counts(tab)[2] == "0"
  press_each(tab, ["Undo"])
  expect tab.texts(css(".ledger .math")) == before and before.size == 10
}

test "nothing is proved through an open question when its property is removed" {
  tab = open_abc()
  prove_each(tab, ["A ⇒ B"])
  take_up(tab, "B ⇒ C")
  press_each(tab, ["Leave open", "Explore", "Change B"])
  expect tab.count(css("dialog li")) == 0
  press_each(tab, ["Remove"])
  expect tab.count(css(".ledger li")) == 0 and conjecture(tab) == "Every object that is A is C."
}

test "a new theorem's note gives the theorems that it came from, and their notes" {
  earlier = each("", "Ask Emmy.")
  tab = open_tab("/")
  start_from(tab, "Mine", "name,A,B,C\nP,1,1,0\nQ,0,1,0\nR,0,0,1")
  take_up(tab, "A + C ⇒ impossible")
  tab.type("Note", earlier)
  take_up(tab, "A ⇒ B")
  tab.type("Note", "Lemma 2")
  prove_each(tab, ["A ⇒ B", "B + C ⇒ impossible"])
  press_each(tab, ["Change B"])

  // The note isn't lost, so there's no warning of that.
  expect tab.texts(css("dialog p"))
    == ["Removing it also withdraws Theorems 1 and 2.", "This takes their place:"]
  press_each(tab, ["Remove"])
  origin = "From “A ⇒ B” (Lemma 2) and “B + C ⇒ impossible”."
  expect tab.texts(css(".ledger .math")) == ["A + C ⇒ impossible"]
  expect tab.texts(css(".ledger small"))
    == [if earlier.is_empty() { origin } else { "{earlier} · {origin}" }]
}

test "a note that a removal wrote is quoted whole by the next" {
  tab = open_tab("/")
  start_from(tab, "Mine", "name, A, B, C, D\nP, 1, 1, 1, 1\nR, 0, 0, 0, 0")
  take_up(tab, "A ⇒ B")
  tab.type("Note", "Lemma 1")
  prove_each(tab, ["A ⇒ B", "B ⇒ C", "C ⇒ D"])
  press_each(tab, ["Change B", "Remove", "Change C", "Remove"])
  expect tab.texts(css(".ledger .math")) == ["A ⇒ D"]
  expect tab.texts(css(".ledger small"))
    == ["From “A ⇒ C” (From “A ⇒ B” (Lemma 1) and “B ⇒ C”.) and “C ⇒ D”."]
}

test "a new theorem holds up the cells that the old ones filled in, until it's withdrawn" {
  tab = open_abc()
  prove_each(tab, ["A ⇒ B", "B ⇒ C"])
  add_example(tab, "T", ["A: Yes"])
  press_each(tab, ["Change B", "Remove"])
  expect unknown(tab).is_empty() and tab.texts(css(".ledger .math")) == ["A ⇒ C"]
  press_each(tab, ["Withdraw Theorem 1"])
  expect unknown(tab) == ["T C"] and conjecture(tab) == "Every object that is A is C."
}
