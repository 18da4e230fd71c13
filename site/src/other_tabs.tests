// Tries each way of saving against each kind of news from another tab, both when that's heard in
// time and when it isn't. A new form needs a row in Form, and one in `overtakes` if it can close.
import json
import test_tabs { BrowserTab, css, open_blank_tab, open_tab }
import ./rules/samples { explore, statement }
import ./saved_work { Project, Saved }
import ./steps {
  add_example, add_property, conjecture, miss, press_each, prove_each, rename_exploration,
  rename_property, stored_work, work_after,
}

with test_tabs

const save = "Save to the table"

// The first exploration is shown, with "a ⇒ b" on its card. The second is shown if that's deleted,
// and is like it, so that a save meant for the first would go through.
fn work_before() -> Saved {
  exploration = explore(3, "abc a?b -", theorems: "c>b")
  Saved {
    projects: [
      Project { id: 0, title: "Mine", exploration },
      Project { id: 1, title: "Mine", exploration },
    ],
    next_id: 2,
  }
}

fn start_again(tab: BrowserTab) {
  tab.store(:local, "explorations", json.encode(work_before()))
  tab.visit("/")
}

// What another tab does. Only the last can't be undone.
type News =
  | nothing_here
  | proved
  | left_open
  | added_example
  | corrected_example
  | corrected_other_example
  | removed_example
  | added_property
  | renamed_property
  | removed_other_property
  | replaced_property
  | renamed_objects
  | deleted

fn make(tab: BrowserTab, news: News) {
  match news {
    :nothing_here => {
      switch = [css(".subject"), css("[role=menuitemradio][aria-checked=false]")]
      press_each(tab, switch)
      press_each(tab, ["Proved", "Explore"])
      press_each(tab, switch)
    }
    :proved => press_each(tab, ["Proved"])
    :left_open => press_each(tab, ["Leave open"])
    :added_example => add_example(tab, "b?a", ["b: Yes", "c: No"])
    :corrected_example => press_each(tab, ["Correct a?b", "c: No", save])
    :corrected_other_example => press_each(tab, ["Correct -", "b: Yes", save])
    :removed_example => press_each(tab, ["Correct a?b", "Remove"])
    :added_property => add_property(tab, "d")
    :renamed_property => rename_property(tab, "b", "d")
    :removed_other_property => press_each(tab, ["Change c", "Remove"])
    :replaced_property => {
      press_each(tab, ["Change b", "Remove"])
      add_property(tab, "d")
      prove_each(tab, ["c ⇒ d"])
    }
    :renamed_objects => rename_exploration(tab, noun: "toy")
    :deleted => press_each(tab, ["Mine", "Delete this one…", "Delete"])
  }
}

// Each button in a form that saves something, and how the form is opened and filled in.
table Form        | opening: List<Str>                 | field: Str | text: Str        | button: Str {
  counterexample  | ["Counterexample"]                 | "Name"     | "S"              | save
  pick            | ["Pick a?b"]                       | "Name"     | "S"              | save
  add_example     | ["Add example", "a: Yes", "b: No"] | "Name"     | "S"              | save
  correct_example | ["Correct a?b", "b: Yes"]          | "Name"     | "S"              | save
  remove_example  | ["Correct a?b"]                    | "Name"     | "S"              | "Remove"
  withdraw        | ["Add example", "c: Yes", "b: No"] | "Name"     | "S"              | "Theorem 1 is wrong"
  add_property    | ["Add property", "No to the rest"] | "Name"     | "d"              | "Add to the table"
  rename_property | ["Change b"]                       | "Name"     | "d"              | "Rename"
  remove_property | ["Change b"]                       | "Name"     | "d"              | "Remove"
  rename          | ["Mine", "Rename…"]                | "Title"    | "Ours"           | "Rename"
  paste           | ["Paste rows"]                     | "Table"    | "thing,b\na?b,0" | save
}

fn fill_in(tab: BrowserTab, form: Form) {
  press_each(tab, form.opening)
  tab.paste(form.field, form.text)
}

// Whether the news touches something that the form would save, or ask about.
fn overtakes(news: News, form: Form) -> Bool {
  changes_columns =
    news is :added_property | :renamed_property | :removed_other_property | :replaced_property
  news == :deleted or match form {
    :counterexample | :add_example | :withdraw => changes_columns
    :pick | :correct_example | :remove_example =>
      changes_columns or news is :corrected_example | :removed_example
    :rename_property | :remove_property => news is :renamed_property | :replaced_property
    :rename => news == :renamed_objects
    :add_property | :paste => false
  }
}

test "a dialog closes for good just when another tab changes what it's about" {
  set_time_limit(5m)
  form = each(Form.all)
  one = open_blank_tab()
  start_again(one)
  other = open_tab("/")
  for news in News.all {
    if one.count(css("dialog")) == 0 { fill_in(one, form) }
    make(other, news)
    expected = (form, news, if overtakes(news, form) { 0 } else { 1 })
    expect (form, news, one.count(css("dialog"))) == expected
    expect one.has_text(css("body"), "A form was closed") == overtakes(news, form)
    expect not other.has_text(css("body"), "A form was closed")
    if overtakes(news, form) { press_each(one, ["Dismiss"]) }
    while other.is_enabled("Undo") { press_each(other, ["Undo"]) }
    expect (form, news, one.count(css("dialog"))) == expected
  }
}

fn press_if_possible(tab: BrowserTab, button: Str) {
  if tab.count(css("dialog")) > 0 and tab.is_enabled(button) { press_each(tab, [button]) }
}

// What the other tab saves.
fn work_with_news(tab: BrowserTab, news: News) -> Text {
  start_again(tab)
  work_after(tab, other => make(other, news))
}

// What's saved in the end, all that's on the screen, and whether there's a step to undo.
fn ending(
  tab: BrowserTab,
  form: Form,
  news: News,
  work: Str,
  is_heard: Bool,
) -> (Text, Text, Bool) {
  start_again(tab)
  fill_in(tab, form)
  if is_heard { tab.store(:local, "explorations", work) } else { miss(tab, work) }
  press_if_possible(tab, form.button)

  // Paste rows refuses once if the table has changed, and is then saved again or typed in.
  if form == :paste and not is_heard {
    is_table_changed =
      news is not :nothing_here | :proved | :left_open | :renamed_objects | :deleted
    expect tab.has_text(css("body"), "Another tab has just changed the table.") == is_table_changed
    if is_table_changed {
      expect stored_work(tab) == work
      tab.type("Table", form.text)
      press_if_possible(tab, form.button)
    }
  }

  (stored_work(tab), tab.screen(), tab.count(css("[aria-label=Undo]:disabled")) == 0)
}

test "saving any form ends just as if its tab had heard in time" {
  set_time_limit(5m)
  news = each(News.all)
  tab = open_blank_tab()
  work = work_with_news(tab, news)
  for form in Form.all {
    expected = ending(tab, form, news, work, true)
    expect (form, ending(tab, form, news, work, false)) == (form, expected)

    // So that they don't agree just because neither ever saves.
    if news == :nothing_here { expect expected.0 != work }
  }
}

test "Proved doesn't make a theorem about a property that has replaced its own unheard" {
  tab = open_blank_tab()
  miss(tab, work_with_news(tab, :replaced_property))
  expect conjecture(tab) == "Every thing that is a is b."
  press_each(tab, ["Proved"])
  expect tab.texts(css(".ledger .math")) == ["c ⇒ d"]
  expect tab.has_text(css("body"), "Nothing was saved")
}

// Each control outside a form that saves something about a statement.
table Control | label: Str           | statement: Str {
  prove       | "Proved"             | "a>b"
  leave_open  | "Leave open"         | "a>b"
  note        | "Note"               | "a>b"
  withdraw    | "Withdraw Theorem 1" | "c>b"
}

// The saved work, once the control has done its job.
fn work_with_answer(work: Str, control: Control) -> Text {
  var saved = json.try_decode<Saved>(work) else panic("the page saved this")
  edit it = saved.projects[0].exploration
  statement = statement(control.statement)
  match control {
    :prove => it.accept(statement)
    :leave_open => it.leave_open(statement)
    :note => it.write_note(statement, "See Lang.")
    :withdraw => it.withdraw(statement)
  }

  json.encode(saved)
}

test "an answer, a note or a withdrawal is saved for the statement that was shown, or not at all" {
  set_time_limit(3m)
  news = each(News.all)
  tab = open_blank_tab()
  work = work_with_news(tab, news)
  for control in Control.all {
    start_again(tab)
    miss(tab, work)
    if control == :note {
      tab.paste(control.label, "See Lang.")
    } else {
      press_each(tab, [control.label])
    }

    is_refused = news is :renamed_property | :replaced_property | :deleted
      or news == if control == :withdraw { :removed_other_property } else { :proved }
    expected = if is_refused { work } else { work_with_answer(work, control) }
    expect (control, stored_work(tab)) == (control, expected)
    expect tab.has_text(css("body"), "Nothing was saved") == is_refused
  }
}
