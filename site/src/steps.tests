// What the page tests do and read again and again.
import test_tabs { BrowserTab, css, open_tab, wait }

pub fn conjecture(tab: BrowserTab) -> Text { tab.texts(css(".statement")).join(" | ") }
pub fn table_names(tab: BrowserTab) -> List<Text> { tab.texts(css(".examples .name")) }
pub fn alert(tab: BrowserTab) -> Text { tab.texts(css("dialog .alert")).join(" | ") }

// An example's row of the table, with "x" for each property that it has.
pub fn marks(tab: BrowserTab, name: Str) -> Text {
  row = table_names(tab).find(name) else panic("the table has no {name}")
  width = tab.count(css("th.property"))
  cells = tab.texts(css(".examples .mark"))[row * width..(row + 1) * width]
  cells.map(cell => if cell == "yes" { "x" } else { "." }).join("")
}

// Presses each button in turn, slowly enough that no two presses make a double click.
pub fn press_each(tab: BrowserTab, buttons: [Str]) {
  for button in buttons {
    tab.click(button)
    wait(600ms)
  }
}

// Starts an exploration from a pasted table.
pub fn start_from(tab: BrowserTab, title: Str, table: Str) {
  press_each(tab, ["New", "From a table"])
  tab.type("Title", title)
  tab.type("Table", table)
  press_each(tab, ["Start exploring"])
}

// Refutes the first conjecture about groups with S₄.
pub fn enter_s4(tab: BrowserTab) {
  press_each(tab, ["Counterexample"])
  tab.type("Name", "S₄")
  press_each(tab, ["No to the rest", "Save to the table"])
}

// The groups, with solvable ⇒ metabelian left open, and two theorems: metabelian ⇒ solvable and
// supersolvable ⇒ solvable. The conjecture is that supersolvable ⇒ metabelian.
pub fn open_midway() -> BrowserTab {
  tab = open_tab("/")
  press_each(tab, ["Leave open", "Proved", "Proved"])
  tab
}

// Enters each counterexample that the hints offer, and answers the rest with "Proved", except for
// those that contain `doubtful`, which are left open.
pub fn play_out(tab: BrowserTab, doubtful: Str? = none) {
  while tab.is_visible("Give me a hint") {
    press_each(tab, ["Give me a hint"])
    if tab.is_visible("Enter it") {
      press_each(tab, ["Enter it", "Save to the table"])
    } else if doubtful is some(words) and conjecture(tab).contains(words) {
      press_each(tab, ["Leave open"])
    } else {
      press_each(tab, ["Proved"])
    }
  }
}
