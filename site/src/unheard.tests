// A tab may save before it has heard of another tab's save. These tests try each way of saving
// against each kind of news, and compare a tab that hears it in time with one that doesn't.
import json
import test_tabs { BrowserTab, css, open_blank_tab }
import ./rules/samples { example, explore, statement }
import ./saved_work { Project, Saved }
import ./steps { conjecture, press_each }

with test_tabs

type News =
  | nothing_here
  | proved
  | added_example
  | corrected_example
  | removed_example
  | added_property
  | renamed_property
  | replaced_property
  | renamed_objects
  | deleted

// The first exploration is shown, with "a ⇒ b" on its card. The second is shown if that's deleted,
// and is like it, so that a save meant for the first would go through.
fn work_before() -> Saved {
  exploration = explore(3, "abc a?b -", theorems: "c>b")
  Saved {
    projects: [
      Project { id: 0, title: "Mine", exploration },
      Project { id: 1, title: "Mine", exploration },
    ],
    next_id: 2,
  }
}

fn work_after(news: News) -> Saved {
  var saved = work_before()
  edit it = saved.projects[if news == :nothing_here { 1 } else { 0 }].exploration
  match news {
    :nothing_here | :proved => it.accept(statement("a>b"))
    :added_example => it.add_example(example("b?a"))
    :corrected_example => it.correct_example("a?b", example("a?bc", name: "a?b"))
    :removed_example => it.remove_example("a?b")
    :added_property => _ = it.add_property("d", Map())
    :renamed_property => it.rename_property(1, "d")
    :replaced_property => {
      it.remove_property(1)
      _ = it.add_property("d", Map())
      it.accept(statement("c>b"))
    }
    :renamed_objects => it.rename_objects("toy")
    :deleted => saved.projects.remove(0)
  }

  saved
}

const save = "Save to the table"

// Each button in a form that saves something, and how the form is opened and filled in.
table Form        | opening: List<Str>                 | field: Str | text: Str        | button: Str {
  counterexample  | ["Counterexample"]                 | "Name"     | "S"              | save
  pick            | ["Pick a?b"]                       | "Name"     | "S"              | save
  add_example     | ["Add example", "a: Yes", "b: No"] | "Name"     | "S"              | save
  correct_example | ["Correct a?b", "b: Yes"]          | "Name"     | "S"              | save
  remove_example  | ["Correct a?b"]                    | "Name"     | "S"              | "Remove"
  withdraw        | ["Add example", "c: Yes", "b: No"] | "Name"     | "S"              | "Theorem 1 is wrong"
  add_property    | ["Add property", "No to the rest"] | "Name"     | "d"              | "Add to the table"
  rename_property | ["Change b"]                       | "Name"     | "d"              | "Rename"
  remove_property | ["Change b"]                       | "Name"     | "d"              | "Remove"
  rename          | ["Mine", "Rename…"]                | "Title"    | "Ours"           | "Rename"
  paste           | ["Paste rows"]                     | "Table"    | "thing,b\na?b,0" | save
}

fn start_again(tab: BrowserTab) {
  tab.store(:local, "explorations", json.encode(work_before()))
  tab.visit("/")
}

fn tell(tab: BrowserTab, news: News, is_heard: Bool) {
  tab.store(:local, "explorations", json.encode(work_after(news)), is_heard: is_heard)
}

fn press_if_possible(tab: BrowserTab, button: Str) {
  if tab.count(css("dialog")) > 0 and tab.is_enabled(button) { press_each(tab, [button]) }
}

// What's saved in the end, all that's on the screen, and whether there's a step to undo.
fn ending(tab: BrowserTab, form: Form, news: News, is_heard: Bool) -> (Text?, Text, Bool) {
  start_again(tab)
  press_each(tab, form.opening)
  tab.paste(form.field, form.text)
  tell(tab, news, is_heard)
  press_if_possible(tab, form.button)

  // Paste rows refuses once if the table has changed, and is then saved again or typed in.
  if form == :paste and not is_heard {
    is_table_changed = news is not :nothing_here | :proved | :renamed_objects | :deleted
    expect tab.has_text(css("body"), "Another tab has just changed the table.") == is_table_changed
    if is_table_changed {
      expect tab.stored(:local, "explorations") == json.encode(work_after(news))
      tab.type("Table", form.text)
      press_if_possible(tab, form.button)
    }
  }

  (
    tab.stored(:local, "explorations"),
    tab.screen(),
    tab.count(css("[aria-label=Undo]:disabled")) == 0,
  )
}

test "saving any form ends just as if its tab had heard in time" {
  set_time_limit(5m)
  form = each(Form.all)
  tab = open_blank_tab()
  for news in News.all {
    expected = ending(tab, form, news, true)
    expect (form, news, ending(tab, form, news, false)) == (form, news, expected)

    // So that they don't agree just because neither ever saves.
    if news == :nothing_here { expect expected.0 != json.encode(work_after(news)) }
  }
}

test "Proved doesn't make a theorem about a property that has replaced its own unheard" {
  tab = open_blank_tab()
  start_again(tab)
  expect conjecture(tab) == "Every thing that is a is b."
  tell(tab, :replaced_property, false)
  press_each(tab, ["Proved"])
  expect tab.texts(css(".ledger .math")) == ["c ⇒ d"]
  expect tab.has_text(css("body"), "Nothing was saved")
}

// Each control outside a form that saves something about a statement.
table Control | label: Str           | statement: Str {
  prove       | "Proved"             | "a>b"
  leave_open  | "Leave open"         | "a>b"
  note        | "Note"               | "a>b"
  withdraw    | "Withdraw Theorem 1" | "c>b"
}

fn work_after_both(news: News, control: Control) -> Saved {
  var saved = work_after(news)
  edit it = saved.projects[0].exploration
  statement = statement(control.statement)
  match control {
    :prove => it.accept(statement)
    :leave_open => it.leave_open(statement)
    :note => it.write_note(statement, "See Lang.")
    :withdraw => it.withdraw(statement)
  }

  saved
}

test "an answer, a note or a withdrawal is saved for the statement that was shown, or not at all" {
  set_time_limit(3m)
  control = each(Control.all)
  tab = open_blank_tab()
  for news in News.all {
    start_again(tab)
    tell(tab, news, false)
    if control == :note {
      tab.paste(control.label, "See Lang.")
    } else {
      press_each(tab, [control.label])
    }

    is_refused = news is :renamed_property | :replaced_property | :deleted
      or (news == :proved and control != :withdraw)
    expected = if is_refused { work_after(news) } else { work_after_both(news, control) }
    expect (news, tab.stored(:local, "explorations")) == (news, some(json.encode(expected)))
    expect tab.has_text(css("body"), "Nothing was saved") == is_refused
  }
}
