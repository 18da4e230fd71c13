import test_tabs { BrowserTab, css }
import ../steps {
  add_example, add_property, marks, miss, open_pqr, press_each, table_names, work_after,
}

with test_tabs

fn is_closed_with_notice(tab: BrowserTab) -> Bool {
  tab.count(css("dialog")) == 0 and tab.has_text(css("body"), "A form was closed")
}

fn open_with_s_entered() -> BrowserTab {
  tab = open_pqr()
  press_each(tab, ["Add example", "A: Yes"])
  tab.type("Name", "S")
  tab
}

test "an example isn't saved with an answer for a property that its tab hadn't heard of" {
  tab = open_with_s_entered()
  miss(tab, work_after(tab, other => add_property(other, "D")))
  press_each(tab, ["Save to the table"])
  expect table_names(tab) == ["P", "Q", "R"] and tab.count(css("th.property")) == 4
  expect is_closed_with_notice(tab) and tab.count(css(".outcome")) == 0
}

test "a correction doesn't undo one that its tab hadn't heard of" {
  tab = open_pqr()
  press_each(tab, ["Correct Q", "B: Yes"])
  miss(tab, work_after(tab, other => press_each(other, [
    "Correct Q", "C: Yes", "Save to the table",
  ])))
  press_each(tab, ["Save to the table"])
  expect marks(tab, "Q") == "x?x" and is_closed_with_notice(tab)
}

test "Remove doesn't take a property that has replaced its own unheard" {
  tab = open_pqr()
  press_each(tab, ["Change B"])
  miss(tab, work_after(tab, other => {
    press_each(other, ["Change B", "Remove"])
    add_property(other, "D")
  }))

  press_each(tab, ["Remove"])
  expect tab.texts(css("th.property")) == ["A", "C", "D"] and is_closed_with_notice(tab)
}

test "an example is saved after another that its tab hadn't heard of" {
  tab = open_with_s_entered()
  miss(tab, work_after(tab, other => add_example(other, "T", ["B: Yes"])))
  press_each(tab, ["Save to the table"])
  expect table_names(tab) == ["P", "Q", "R", "T", "S"]
  expect marks(tab, "T") == "?x?" and marks(tab, "S") == "x??"
  expect tab.count(css("dialog")) == 0 and not is_closed_with_notice(tab)
}
