import random
import test_tabs { BrowserTab, css, open_tab }
import ../steps {
  add_example, add_property, alert, assume, conjecture, counts, enter_s4, filled_in, marks,
  open_midway, open_pqr, press_each, prove_each, rename_property, start_from, suspects, table_names,
  take_up,
}

with test_tabs

test "a hint names a counterexample, and fills in the form" {
  tab = open_tab("/")
  press_each(tab, ["Give me a hint"])
  expect tab.texts(css(".hint span")) == ["Think about S₄ · The rotations of a cube"]
  press_each(tab, ["Enter it", "Save to the table"])
  expect marks(tab, "S₄") == ".....x..."

  // The next conjecture's hint waits to be asked for.
  press_each(tab, ["Give me a hint"])
  expect tab.is_visible("Nothing on the reference shelf refutes this, though that is no proof.")
}

test "a hint whose example is in the table fills in that row" {
  tab = open_tab("/")
  add_example(tab, "SL(2, 5)", [])
  take_up(tab, "perfect ⇒ simple")
  press_each(tab, ["Give me a hint", "Enter it"])
  expect tab.count(css(".reversals")) == 0
  press_each(tab, ["Save to the table"])
  expect table_names(tab)[7..] == ["SL(2, 5)"] and marks(tab, "SL(2, 5)") == "........x"
  expect tab.texts(css(".example small"))[7] == "The binary icosahedral group"
  assume(tab, ["perfect"])
  expect tab.texts(css(".findings small"))[7] == "see SL(2, 5)"
}

test "a hint says which of a row's answers it reverses, and keeps what it doesn't know" {
  tab = open_tab("/")
  add_property(tab, "mine", answers: ["No to the rest"])
  press_each(tab, ["Add example", "metabelian: Yes", "mine: Yes"])
  tab.type("Name", "S₄")
  tab.type("Description (optional)", "Permutations")
  press_each(tab, ["Save to the table"])
  take_up(tab, "solvable ⇒ metabelian")
  press_each(tab, ["Give me a hint", "Enter it"])
  expect tab.texts(css(".reversals")) == ["This reverses what the table says for metabelian."]
  press_each(tab, ["Save to the table"])
  expect marks(tab, "S₄") == ".....x...x"
    and tab.texts(css(".example small"))[7..] == ["Permutations"]
}

test "a hint that reverses a yes and a no names both, and corrects the row" {
  tab = open_tab("/")
  add_example(tab, "S₄", ["cyclic: Yes", "solvable: No"])
  expect conjecture(tab) == "Every group that is solvable is metabelian."
  press_each(tab, ["Give me a hint", "Enter it"])
  expect tab.texts(css(".reversals"))
    == ["This reverses what the table says for cyclic and solvable."]
  press_each(tab, ["Save to the table"])
  expect table_names(tab)[7..] == ["S₄"] and marks(tab, "S₄") == ".....x..."
  expect tab.texts(css(".outcome b")) == ["S₄ was corrected, and refutes the conjecture."]
}

test "a hint doesn't vouch for a property that the shelf doesn't know" {
  tab = open_tab("/")
  rename_property(tab, "solvable", "soluble")
  press_each(tab, ["Give me a hint"])
  expect tab.is_visible("The reference shelf knows nothing about the properties that you named.")
}

test "what would follow from an open question is asked, and the card says why" {
  tab = open_midway()
  expect tab.texts(css(".grounds .warning"))
    == ["It would follow from “solvable ⇒ metabelian”, but an open question proves nothing."]
  press_each(tab, ["Withdraw Theorem 2"])
  expect not tab.has_text(css(".grounds"), "open question")
}

test "the card says when there's little evidence, or none" {
  tab = open_tab("/")
  take_up(tab, "solvable + simple ⇒ cyclic")
  expect tab.texts(css(".grounds"))
    == ["Only one example puts it to the test, and it holds there: C₂."]
  take_up(tab, "solvable + simple + perfect ⇒ impossible")
  expect tab.texts(css(".grounds")) == ["Nothing in the table fits that description."]
}

const any_will_do = "The table is empty, so any example will refute this."
const untested = "No example puts the statement to the test yet."

test "the card doesn't say of an empty table that any example will refute an implication" {
  tab = open_tab("/")
  start_from(tab, "Empty", "name, A, B")
  expect conjecture(tab) == "There is no object at all."
  expect tab.texts(css(".grounds")) == [any_will_do]
  take_up(tab, "A ⇒ B")
  expect tab.texts(css(".grounds")) == [untested]
}

test "the card says that any example will refute a statement just when each possible one does" {
  set_time_limit(2m)
  theorem = each("", "any object ⇒ A", "B ⇒ impossible", "A ⇒ B")
  tab = open_tab("/")
  start_from(tab, "Empty", "name, A, B")
  if not theorem.is_empty() { prove_each(tab, [theorem]) }

  objects: List<Text> = ["", "A", "B", "AB"]
  possible = objects.filter(object => theorem.is_empty() or not is_broken_by(theorem, object))
  for premises in ["any object", "A", "B", "A + B"] {
    for conclusion in ["A", "B", "impossible"] {
      formula = "{premises} ⇒ {conclusion}"
      breakers = possible.filter(object => is_broken_by(formula, object))

      // One that nothing can break is proved, so it never comes to the card.
      if breakers.is_empty() { continue }
      take_up(tab, formula)
      expect (formula, tab.texts(css(".grounds")).join(""))
        == (formula, if breakers == possible { any_will_do } else { untested })
    }
  }
}

// The object is written as the letters of the properties that it has.
fn is_broken_by(formula: Str, object: Str) -> Bool {
  (premises, some(conclusion)) = formula.cut_text(" ⇒ ") else panic("a formula needs a ⇒")
  ["A", "B"].all(letter => object.contains(letter) or not premises.contains(letter))
    and not object.contains(conclusion)
}

test "an example that might break the statement is picked, and its row is updated in one step" {
  tab = open_pqr()
  take_up(tab, "A ⇒ B")
  expect tab.texts(css(".grounds"))
    == ["Only one example puts it to the test, and it holds there: P."]
  expect suspects(tab) == ["Q"] and tab.count(css(".mark.evidence")) == 3
  press_each(tab, ["Pick Q"])
  expect tab.value("Name") == "Q" and tab.attribute("B: No", "aria-pressed") == "true"
  expect tab.is_disabled("B: Yes")
  press_each(tab, ["Save to the table"])
  expect table_names(tab) == ["P", "Q", "R"] and marks(tab, "Q") == "x.." and counts(tab)[1] == "13"
  expect tab.texts(css(".outcome b")) == ["Q refuted 1 statement."]
  press_each(tab, ["Undo"])
  expect marks(tab, "Q") == "x?."
}

test "a picked row can be corrected on the way, but can't take another's name" {
  tab = open_pqr()
  take_up(tab, "A ⇒ B")
  press_each(tab, ["Pick Q", "C: No"])
  tab.type("Name", "P")
  press_each(tab, ["Save to the table"])
  expect alert(tab) == "The table already has that name."
  tab.type("Name", "Q′")
  press_each(tab, ["Save to the table"])
  expect table_names(tab) == ["P", "Q′", "R"] and marks(tab, "Q′") == "x.?"
  expect tab.texts(css(".outcome b")) == ["Q′ was corrected, and refutes the conjecture."]
}

test "an example might only break a statement in a way that obeys the theorems" {
  tab = open_tab("/")
  start_from(tab, "Mine", "name,A,B,C,D\nP,1,1,1,1\nT,?,?,0,0")
  prove_each(tab, ["A + B ⇒ C"])
  expect marks(tab, "T") == "??.."
  take_up(tab, "A ⇒ D")
  expect suspects(tab) == ["T"]
  take_up(tab, "A + B ⇒ D")
  expect suspects(tab).is_empty()

  press_each(tab, ["Correct T", "A: Yes", "B: Yes"])
  expect alert(tab).contains("Theorem 1.") and tab.is_disabled("Save to the table")
  press_each(tab, ["B: Yes", "Save to the table"])
  expect marks(tab, "T") == "x..." and filled_in(tab) == ["T B"]
}

test "a picked row isn't saved over what another tab has done meanwhile" {
  one = open_pqr()
  other = open_tab("/")
  take_up(one, "A ⇒ B")
  press_each(one, ["Pick Q"])
  prove_each(other, ["A ⇒ B"])
  expect one.is_disabled("Save to the table")
  press_each(other, ["Correct Q", "B: Yes", "Save to the table"])
  expect one.count(css("dialog")) == 0 and marks(one, "Q") == "xx."
}

test "a note that was saved outlasts the renaming of a property" {
  tab = open_tab("/")
  tab.type("Note", "Ask Emmy.")
  press_each(tab, ["Leave open"])
  rename_property(tab, "solvable", "soluble")
  press_each(tab, ["Take up soluble ⇒ metabelian"])
  expect tab.value("Note") == "Ask Emmy."
}

test "a note isn't offered for a new property that takes a removed one's place" {
  tab = open_tab("/")
  start_from(tab, "Toys", "name,red\nball,x")
  tab.type("Note", "See Lang.")
  press_each(tab, ["Proved", "Explore", "Change red", "Remove"])
  add_property(tab, "round", answers: ["ball: Yes"])
  expect conjecture(tab) == "Every object is round." and tab.value("Note") == ""
}

test "an answer keeps the note that another tab wrote since" {
  (one, other) = (open_tab("/"), open_tab("/"))
  one.type("Note", "Ask Emmy.")
  press_each(one, ["Leave open"])
  press_each(other, ["Take up solvable ⇒ metabelian"])
  other.type("Note", "Emmy's proof is by induction.")
  press_each(other, ["Leave open"])
  press_each(one, ["Take up solvable ⇒ metabelian", "Proved"])
  expect one.texts(css(".ledger small")) == ["Emmy's proof is by induction."]
}

test "a half-written note outlasts a reload" {
  tab = open_tab("/")
  tab.type("Note", "By induction on")
  tab.reload()
  expect tab.value("Note") == "By induction on"
}

test "a half-written note outlasts the renaming of a property" {
  tab = open_tab("/")
  tab.type("Note", "By induction on")
  rename_property(tab, "solvable", "soluble")
  expect tab.value("Note") == "By induction on"
}

test "typing a note is one step for Undo, and leaves the card as it is" {
  tab = open_midway()
  press_each(tab, ["Take up solvable ⇒ metabelian"])
  for typed in ["B", "By", "By ", "By induction"] {
    tab.type("Note", typed)
    expect tab.value("Note") == typed and tab.is_focused("Note")
  }

  expect conjecture(tab) == "Every group that is solvable is metabelian."
  press_each(tab, ["Proved", "Undo"])
  expect tab.texts(css(".ledger small")) == ["By induction"]
  press_each(tab, ["Undo"])
  expect tab.count(css(".ledger small")) == 0 and tab.count(css(".ledger li")) == 3
  press_each(tab, ["Redo"])
  expect tab.texts(css(".ledger small")) == ["By induction"]
}

// Each of these ends with the first conjecture about groups unsettled, as it was before.
type Detour = leave_open | prove | refute | rename | remove_property | other_exploration | reload

fn take_detour(tab: BrowserTab, detour: Detour) {
  premise = tab.texts(css("th.as-premise"))[0]
  match detour {
    :leave_open => press_each(tab, ["Leave open"])
    :prove => press_each(tab, ["Proved", "Withdraw Theorem 1"])
    :refute => {
      enter_s4(tab)
      press_each(tab, ["Correct S₄", "Remove"])
    }
    :rename =>
      rename_property(tab, premise, if premise == "solvable" { "soluble" } else { "solvable" })
    :remove_property => press_each(tab, ["Change {premise}", "Remove", "Undo"])
    :other_exploration =>
      press_each(tab, ["Finite groups", "Whole numbers", "Whole numbers", "Finite groups"])
    :reload => tab.reload()
  }
}

fn take_up_if_open(tab: BrowserTab) {
  if tab.count(css(".ledger button")) > 0 { press_each(tab, [css(".ledger button")]) }
}

test "a note is the last that was typed, in either tab, whatever has happened since" {
  set_time_limit(5m)
  tabs = [open_tab("/"), open_tab("/")]
  var rng = random.new(each(1, 2)), detours = Detour.all[..] + Detour.all, latest = ""
  rng.shuffle(edit detours)
  for number, detour in detours {
    if latest.is_empty() or rng.below(2) == 0 {
      latest = "Attempt {number}"
      tabs[rng.below(2)].type("Note", latest)
    }

    tab = tabs[rng.below(2)]
    take_up_if_open(tab)
    take_detour(tab, detour)
    for reader in tabs {
      take_up_if_open(reader)
      expect reader.value("Note") == latest
    }
  }
}
