import test_tabs { BrowserTab, css, open_tab }
import ../steps {
  add_example, add_property, marks, miss, open_pqr, press_each, start_from, table_names,
}

with test_tabs

type Form = counterexample | add_example | correct_ball | add_property | change_red | rename | paste

table buttons_for(form: Form) -> List<Str> {
  :counterexample => ["Counterexample"]
  :add_example    => ["Add example"]
  :correct_ball   => ["Correct ball"]
  :add_property   => ["Add property"]
  :change_red     => ["Change red"]
  :rename         => ["Toys", "Rename…"]
  :paste          => ["Paste rows"]
}

// What another tab does while the form is open. Only the last can't be undone.
type Change =
  | answer
  | correct_ball
  | correct_cube
  | remove_ball
  | rename_red
  | remove_round
  | rename_objects
  | delete

fn make(tab: BrowserTab, change: Change) {
  match change {
    :answer => press_each(tab, ["Leave open"])
    :correct_ball => press_each(tab, ["Correct ball", "round: No", "Save to the table"])
    :correct_cube => press_each(tab, ["Correct cube", "round: Yes", "Save to the table"])
    :remove_ball => press_each(tab, ["Correct ball", "Remove"])
    :rename_red => {
      press_each(tab, ["Change red"])
      tab.type("Name", "crimson")
      press_each(tab, ["Rename"])
    }
    :remove_round => press_each(tab, ["Change round", "Remove"])
    :rename_objects => {
      press_each(tab, ["Toys", "Rename…"])
      tab.type("Each example is a…", "toy")
      press_each(tab, ["Rename"])
    }
    :delete => press_each(tab, ["Toys", "Delete this one…", "Delete"])
  }
}

// Whether the change touches something that the form would save, or ask about.
table overtakes(change: Change, form: Form) -> Bool {
  :delete                       | _             => true
  :rename_red or :remove_round  | :counterexample or :add_example or :correct_ball => true
  :correct_ball or :remove_ball | :correct_ball => true
  :rename_red                   | :change_red   => true
  :rename_objects               | :rename       => true
  _                             | _             => false
}

test "a dialog closes for good just when another tab changes what it's about" {
  set_time_limit(5m)
  form = each(Form.all)
  one = open_tab("/")
  start_from(one, "Toys", "name,red,round,soft\nball,x,x\ncube,x,")
  other = open_tab("/")
  for change in Change.all {
    if one.count(css("dialog")) == 0 { press_each(one, buttons_for(form)) }
    make(other, change)
    expected = (change, if overtakes(change, form) { 0 } else { 1 })
    expect (change, one.count(css("dialog"))) == expected
    expect one.has_text(css("body"), "A form was closed") == overtakes(change, form)
    expect not other.has_text(css("body"), "A form was closed")
    if overtakes(change, form) { press_each(one, ["Dismiss"]) }
    if change != :delete { press_each(other, ["Undo"]) }
    expect (change, one.count(css("dialog"))) == expected
  }
}

fn is_closed_with_notice(tab: BrowserTab) -> Bool {
  tab.count(css("dialog")) == 0 and tab.has_text(css("body"), "A form was closed")
}

fn open_with_s_entered() -> BrowserTab {
  tab = open_pqr()
  press_each(tab, ["Add example", "A: Yes"])
  tab.type("Name", "S")
  tab
}

test "an example isn't saved with an answer for a property that its tab hadn't heard of" {
  tab = open_with_s_entered()
  miss(tab, other => add_property(other, "D"))
  press_each(tab, ["Save to the table"])
  expect table_names(tab) == ["P", "Q", "R"] and tab.count(css("th.property")) == 4
  expect is_closed_with_notice(tab) and tab.count(css(".outcome")) == 0
}

test "a correction doesn't undo one that its tab hadn't heard of" {
  tab = open_pqr()
  press_each(tab, ["Correct Q", "B: Yes"])
  miss(tab, other => press_each(other, ["Correct Q", "C: Yes", "Save to the table"]))
  press_each(tab, ["Save to the table"])
  expect marks(tab, "Q") == "x?x" and is_closed_with_notice(tab)
}

test "Remove doesn't take a property that has replaced its own unheard" {
  tab = open_pqr()
  press_each(tab, ["Change B"])
  miss(tab, other => {
    press_each(other, ["Change B", "Remove"])
    add_property(other, "D")
  })

  press_each(tab, ["Remove"])
  expect tab.texts(css("th.property")) == ["A", "C", "D"] and is_closed_with_notice(tab)
}

test "an example is saved after another that its tab hadn't heard of" {
  tab = open_with_s_entered()
  miss(tab, other => add_example(other, "T", ["B: Yes"]))
  press_each(tab, ["Save to the table"])
  expect table_names(tab) == ["P", "Q", "R", "T", "S"]
  expect marks(tab, "T") == "?x?" and marks(tab, "S") == "x??"
  expect tab.count(css("dialog")) == 0 and not is_closed_with_notice(tab)
}
