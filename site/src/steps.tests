// What the page tests do and read again and again.
import test_tabs { BrowserTab, css, open_blank_tab, open_tab, wait }

pub fn conjecture(tab: BrowserTab) -> Text { tab.texts(css(".statement")).join(" | ") }
pub fn table_names(tab: BrowserTab) -> List<Text> { tab.texts(css(".examples .name")) }

// How many statements are proved, refuted and unsettled.
pub fn counts(tab: BrowserTab) -> List<Text> { tab.texts(css(".progress b")) }

pub fn suspects(tab: BrowserTab) -> List<Text> { tab.texts(css(".suspects li")) }
pub fn alert(tab: BrowserTab) -> Text { tab.texts(css("dialog .alert")).join(" | ") }

// An example's row of the table, with "x" for yes, "." for no and "?" for unknown.
pub fn marks(tab: BrowserTab, name: Str) -> Text {
  row = table_names(tab).find(name) else panic("the table has no {name}")
  width = tab.count(css("th.property"))
  cells = tab.texts(css(".examples .mark"))[row * width..(row + 1) * width]
  cells
    .map(cell => if cell.starts_with("yes") { "x" } else if cell == "unknown" { "?" } else { "." })
    .join("")
}

pub fn unknown(tab: BrowserTab) -> List<Text> { cells_that_are(tab, "unknown") }
pub fn filled_in(tab: BrowserTab) -> List<Text> { cells_that_are(tab, "filled in") }

// The cells of one kind, each as the names of its row and its column.
fn cells_that_are(tab: BrowserTab, kind: Str) -> List<Text> {
  (rows, columns) = (table_names(tab), tab.texts(css("th.property")))
  var found = List<Text>()
  for at, cell in tab.texts(css(".examples .mark")) {
    if cell.ends_with(kind) {
      found.push("{rows[at / columns.size]} {columns[at % columns.size]}")
    }
  }

  found
}

// The results as Markdown. It leaves the tab on Results.
pub fn exported(tab: BrowserTab) -> Text {
  press_each(tab, ["Results", "Download"])
  tab.downloads().last()?.text() else panic("nothing was downloaded")
}

// Presses each button in turn, slowly enough that no two presses make a double click.
pub fn press_each(tab: BrowserTab, buttons: [Str]) {
  for button in buttons {
    tab.click(button)
    wait(600ms)
  }
}

// Starts an exploration from a pasted table.
pub fn start_from(tab: BrowserTab, title: Str, table: Str) {
  press_each(tab, ["New", "From a table"])
  tab.type("Title", title)
  tab.type("Table", table)
  press_each(tab, ["Start exploring"])
}

pub fn open_abc() -> BrowserTab {
  tab = open_tab("/")
  start_from(tab, "ABC", "name,A,B,C\nP,1,1,1\nQ,0,1,1\nR,0,0,1\nS,0,0,0")
  tab
}

pub fn open_pqr() -> BrowserTab {
  tab = open_tab("/")
  start_from(tab, "PQR", "name,A,B,C\nP,1,1,1\nQ,1,?,0\nR,0,0,0")
  tab
}

// Goes to Look up, and ticks just these properties.
pub fn assume(tab: BrowserTab, premises: [Str]) {
  press_each(tab, ["Look up"])
  for name in tab.texts(css(".findings label")) {
    if tab.is_checked(name) != premises.has(name) { press_each(tab, [name]) }
  }
}

// Puts a statement such as "B + C ⇒ impossible" on the card.
pub fn take_up(tab: BrowserTab, formula: Str) {
  assume(tab, formula.cut_text(" ⇒ ").0.split_text(" + ").list())
  press_each(tab, ["Take up {formula}"])
}

pub fn prove_each(tab: BrowserTab, formulas: [Str]) {
  for formula in formulas {
    take_up(tab, formula)
    press_each(tab, ["Proved", "Explore"])
  }
}

// Adds an example by pressing these buttons in its form.
pub fn add_example(tab: BrowserTab, name: Str, answers: [Str]) {
  press_each(tab, ["Add example"])
  tab.type("Name", name)
  press_each(tab, answers)
  press_each(tab, ["Save to the table", "Explore"])
}

pub fn stored_work(tab: BrowserTab) -> Text {
  tab.stored(:local, "explorations") else panic("nothing has been saved")
}

// What another tab would save if it made this change. It's made in another browser.
pub fn work_after(tab: BrowserTab, make_change: fn(BrowserTab)) -> Text {
  other = open_blank_tab(browser: "other")
  other.store(:local, "explorations", stored_work(tab))
  other.store(:local, "shown", tab.stored(:local, "shown"))
  other.visit("/")
  make_change(other)
  work = stored_work(other)
  other.close()
  work
}

// Has another tab save this work, which this one doesn't hear of until it next saves.
pub fn miss(tab: BrowserTab, work: Str) { tab.store(:local, "explorations", work, is_heard: false) }

// Adds a property by pressing these buttons in its form. With none, it's unknown for every example.
pub fn add_property(tab: BrowserTab, name: Str, answers: [Str] = []) {
  press_each(tab, ["Add property"])
  tab.type("Name", name)
  press_each(tab, answers)
  press_each(tab, ["Add to the table"])
}

pub fn rename_property(tab: BrowserTab, heading: Str, name: Str) {
  press_each(tab, ["Change {heading}"])
  tab.type("Name", name)
  press_each(tab, ["Rename"])
}

// Changes the exploration's title, its word for its objects, or both.
pub fn rename_exploration(tab: BrowserTab, title: Str? = none, noun: Str? = none) {
  press_each(tab, [css(".subject")])
  press_each(tab, ["Rename…"])
  if title is some(typed) { tab.type("Title", typed) }
  if noun is some(typed) { tab.type("Each example is a…", typed) }
  press_each(tab, ["Rename"])
}

// Opens what "Save to a file" gives, as a new exploration.
pub fn open_copy(tab: BrowserTab) {
  press_each(tab, [css(".subject")])
  press_each(tab, ["Save to a file"])
  file = tab.downloads().last() else panic("nothing was downloaded")
  name = "copy {tab.downloads().size}.json"
  tab.add_file(name, "application/json", file.text().bytes)
  press_each(tab, ["New", "From a saved file"])
  tab.type(css("input[type=file]"), name)
}

// Refutes the first conjecture about groups with S₄.
pub fn enter_s4(tab: BrowserTab) {
  press_each(tab, ["Counterexample"])
  tab.type("Name", "S₄")
  press_each(tab, ["No to the rest", "Save to the table"])
}

// The groups, with solvable ⇒ metabelian left open, and two theorems: metabelian ⇒ solvable and
// supersolvable ⇒ solvable. The conjecture is that supersolvable ⇒ metabelian.
pub fn open_midway() -> BrowserTab {
  tab = open_tab("/")
  press_each(tab, ["Leave open", "Proved", "Proved"])
  tab
}

// Enters each counterexample that the hints offer, and answers the rest with "Proved", except for
// those that contain `doubtful`, which are left open.
pub fn play_out(tab: BrowserTab, doubtful: Str? = none) {
  while tab.is_visible("Give me a hint") {
    press_each(tab, ["Give me a hint"])
    if tab.is_visible("Enter it") {
      press_each(tab, ["Enter it", "Save to the table"])
    } else if doubtful is some(words) and conjecture(tab).contains(words) {
      press_each(tab, ["Leave open"])
    } else {
      press_each(tab, ["Proved"])
    }
  }
}
