import test_tabs { BrowserTab, css, open_blank_tab, open_tab, role, wait }
import ./steps {
  add_example, conjecture, counts, enter_s4, filled_in, marks, miss, open_copy, open_midway,
  open_pqr, press_each, prove_each, start_from, stored_work, table_names, unknown, work_after,
}

with test_tabs

const first = "Every group that is solvable is metabelian."
const second = "Every group that is metabelian is solvable."
const midway = "Every group that is supersolvable is metabelian."

test "each exploration keeps its own answers, through a reload" {
  tab = open_midway()
  press_each(tab, ["Finite groups", "Commutative rings"])
  expect conjecture(tab) == "Every ring is Noetherian."
  expect tab.is_disabled("Undo") and tab.count(css(".outcome")) == 0
  tab.reload()
  expect table_names(tab) == ["ℚ", "ℤ", "ℤ[x]", "ℤ/4", "ℤ/6"]
  press_each(tab, ["Commutative rings", "Finite groups"])
  expect conjecture(tab) == midway
}

test "Undo takes back an answer, and Redo gives it again" {
  tab = open_tab("/")
  expect tab.is_disabled("Undo")
  enter_s4(tab)
  expect tab.count(css(".outcome")) == 1
  press_each(tab, ["Undo"])
  expect conjecture(tab) == first and not table_names(tab).has("S₄")
  expect tab.count(css(".outcome")) == 0 and tab.is_disabled("Undo")
  press_each(tab, ["Redo"])
  expect conjecture(tab) == second and table_names(tab).has("S₄")
}

test "Undo goes back 200 steps at most" {
  set_time_limit(5m)
  tab = open_pqr()
  for press in 0..201 {
    press_each(tab, [if press % 2 == 0 { "Proved" } else { "Withdraw Theorem 1" }])
  }

  press_each(tab, List.filled(200, "Undo"))
  expect tab.is_disabled("Undo")
  expect tab.texts(css(".ledger .tag")) == ["Theorem 1"]
  expect tab.texts(css(".ledger .math")) == ["A ⇒ B"]
}

test "starting over can be undone" {
  tab = open_midway()
  press_each(tab, ["Finite groups", "Start this one over…", "Start over"])
  expect conjecture(tab) == first
  press_each(tab, ["Undo"])
  expect conjecture(tab) == midway
}

test "two tabs work on one exploration, and neither can undo the other's answer" {
  (one, other) = (open_tab("/"), open_tab("/"))
  press_each(one, ["Leave open"])
  expect conjecture(other) == second
  press_each(other, ["Proved"])
  expect counts(one)[0] == "128" and one.is_disabled("Undo")
}

test "a counterexample is refused if another tab has just proved the conjecture" {
  (one, other) = (open_tab("/"), open_tab("/"))
  press_each(one, ["Counterexample", "No to the rest"])
  one.type("Name", "S₄")
  press_each(other, ["Proved"])
  expect one.is_disabled("Save to the table")
}

// Changes the saved text, reloads, and returns that text.
fn damage(tab: BrowserTab, sound: Str, damaged: Str) -> Text {
  saved = stored_work(tab)
  text = saved.replace(sound, damaged)
  expect text != saved
  tab.store(:local, "explorations", text)
  tab.reload()
  text
}

test "saved work in which an example breaks a theorem isn't loaded" {
  tab = open_midway()

  // This makes A₄ metabelian but not solvable.
  _ = damage(tab, `"bits":96`, `"bits":64`)
  expect conjecture(tab) == first
  expect tab.has_text(role(:alert), "can't be read")
}

test "saved work with a name twice, or a property that has no column, isn't loaded" {
  (sound, damaged) = each((`"name":"C₆"`, `"name":"C₂"`), (`[8,"perfect"]`, `[9,"perfect"]`))
  tab = open_midway()
  _ = damage(tab, sound, damaged)
  expect conjecture(tab) == first and tab.has_text(role(:alert), "can't be read")
}

test "changing or deleting one exploration leaves the others as they were" {
  tab = open_midway()
  start_from(tab, "First", "name,red\nball,x")
  start_from(tab, "Second", "name,red\ncube,x")
  start_from(tab, "Third", "name,red\ncone,x")
  press_each(tab, ["Third", "Second", "Proved", "Second", "Delete this one…", "Delete"])
  tab.reload()
  expect conjecture(tab) == midway
  press_each(tab, ["Finite groups", "First"])
  expect table_names(tab) == ["ball"] and conjecture(tab) == "Every object is red."
  press_each(tab, ["First", "Third"])
  expect table_names(tab) == ["cone"] and conjecture(tab) == "Every object is red."
  press_each(tab, ["Third"])
  expect tab.texts(css("[role=menuitemradio]"))[3..] == ["First", "Third"]
}

test "a tab shows the first exploration if another tab deletes its own" {
  one = open_tab("/")
  start_from(one, "Mine", "name,cyclic\nC₃,x")
  press_each(open_tab("/"), ["Mine", "Delete this one…", "Delete"])
  expect one.is_visible("Finite groups") and one.count(css("th.property")) == 9
}

test "the page says so if an answer couldn't be saved" {
  tab = open_tab("/")
  tab.set_storage_full(true)
  press_each(tab, ["Proved"])
  expect tab.has_text(role(:alert), "couldn't be saved") and conjecture(tab) == second
}

test "a form keeps the answers that couldn't be saved" {
  tab = open_tab("/")
  if each(false, true) { press_each(tab, ["Leave open"]) }
  tab.set_storage_full(true)
  press_each(tab, ["Proved"])
  add_example(tab, "G", [])
  add_example(tab, "H", [])
  expect table_names(tab)[7..] == ["G", "H"] and tab.count(css(".ledger .tag.success")) == 1
}

test "work on another exploration in another tab leaves Undo and the card alone" {
  (one, other) = (open_midway(), open_tab("/"))
  press_each(one, ["Take up solvable ⇒ metabelian"])
  press_each(other, ["Finite groups", "Commutative rings", "Leave open"])
  expect conjecture(one) == first and one.is_enabled("Undo")
}

test "Undo doesn't erase another tab's answers that this one heard of late" {
  tab = open_tab("/")
  press_each(tab, ["Leave open"])
  tab.hide()
  miss(tab, work_after(tab, other => press_each(other, ["Proved", "Proved"])))
  tab.show()
  if tab.is_enabled("Undo") { press_each(tab, ["Undo"]) }
  expect tab.count(css(".ledger li")) == 3
}

test "one stray click on starting over doesn't lose the answers" {
  tab = open_midway()
  press_each(tab, ["Finite groups", "Start this one over…"])
  tab.reload()
  expect conjecture(tab) == midway
}

// The groups are midway, and "Mine" is shown, with one theorem.
fn open_with_mine() -> BrowserTab {
  tab = open_midway()
  start_from(tab, "Mine", "name,red,round\nball,x,x")
  press_each(tab, ["Proved"])
  tab
}

fn offered(tab: BrowserTab) -> Text {
  press_each(tab, ["Download its text"])
  tab.downloads().last()?.text() else panic("nothing was downloaded")
}

test "a damaged exploration leaves the others, and is offered as a file until it's discarded" {
  tab = open_with_mine()
  text = damage(tab, `"name":"C₆"`, `"name":"C₂"`)
  expect tab.texts(css(".ledger .math")) == ["any object ⇒ red"]
  expect tab.has_text(role(:alert), "“Finite groups” can't be read")
  file = offered(tab)
  expect text.starts_with(`{"projects":[` + file + `,{"id":1,`)

  press_each(tab, ["Mine"])
  expect tab.texts(css("[role=menuitemradio]"))
    == ["Finite groups", "Commutative rings", "Whole numbers", "Mine"]
  press_each(tab, ["Finite groups"])
  expect conjecture(tab) == first and tab.count(css(".ledger li")) == 0
  press_each(tab, ["Leave open", "Discard…", "Cancel"])
  tab.reload()
  expect conjecture(tab) == second and offered(tab) == file

  press_each(tab, ["Discard…", "Discard"])
  expect tab.count(css(".damaged")) == 0
  tab.reload()
  expect conjecture(tab) == second and tab.count(css(".damaged")) == 0
}

test "if nothing can be read, the whole text is offered" {
  text = each("", "not JSON", `{"projects":[],"next_id":3}`, `{"projects":[{"id":0}],"next_id":1}`)
  tab = open_blank_tab()
  tab.store(:local, "explorations", text)
  tab.visit("/")
  expect conjecture(tab) == first and offered(tab) == text
  press_each(tab, ["Proved"])
  tab.reload()
  expect conjecture(tab) == second and offered(tab) == text
}

test "later damage is offered beside the earlier, and each is discarded by itself in every tab" {
  tab = open_with_mine()
  _ = damage(tab, `"name":"C₆"`, `"name":"C₂"`)
  earlier = offered(tab)
  press_each(tab, ["Leave open"])
  _ = damage(tab, `[1,"round"]`, `[99,"round"]`)
  other = open_tab("/")
  expect other.count(css(".damaged")) == 2
  press_each(tab, [css(".damaged + .damaged .danger")])
  press_each(other, ["Proved"])
  press_each(tab, ["Discard"])
  expect offered(other) == earlier and conjecture(tab) == second
}

test "a saved file has just this form, and opens with its cells filled in" {
  tab = open_tab("/")
  start_from(tab, "Mine", "name, A, B\nQ, 1, ?")
  prove_each(tab, ["A ⇒ B"])
  open_copy(tab)
  expect tab.downloads()[0].text()
    == `{"title":"Mine","conventions":"","exploration":{"vocabulary":{"noun":"object","names":[[0,"A"],[1,"B"]]},"examples":[{"name":"Q","properties":{"bits":1},"note":"","filled_in":{"bits":2}}],"accepted":[{"premises":{"bits":1},"conclusion":{"has":1}}],"left_open":[],"notes":[]}}`
  expect tab.is_disabled("Undo") and marks(tab, "Q") == "xx" and filled_in(tab) == ["Q B"]
}

test "work that was saved before cells were remembered opens, and they're all its own" {
  tab = open_blank_tab()
  tab.store(
    :local,
    "explorations",
    `{"projects":[{"id":3,"title":"Old","exploration":{"vocabulary":{"noun":"toy","names":[[0,"red"],[1,"round"]]},"examples":[{"name":"ball","properties":{"bits":3},"note":""}],"accepted":[{"premises":{"bits":1},"conclusion":{"has":1}}],"left_open":[],"notes":[[{"premises":{"bits":1},"conclusion":{"has":1}},"Lemma 1"]]}}],"next_id":4}`,
  )
  tab.visit("/")
  expect tab.texts(css(".ledger small")) == ["Lemma 1"] and tab.count(role(:alert)) == 0
  press_each(tab, ["Withdraw Theorem 1"])
  expect table_names(tab) == ["ball"] and unknown(tab).is_empty()
}

test "a cell that was in doubt in older work opens as unknown, and a forced one as filled in" {
  tab = open_blank_tab()
  tab.store(
    :local,
    "explorations",
    `{"projects":[{"id":3,"title":"Old","exploration":{"vocabulary":{"noun":"toy","names":[[0,"red"],[1,"round"],[2,"soft"]]},"examples":[{"name":"ball","properties":{"bits":7},"note":"","filled_in":{"bits":6}}],"accepted":[{"premises":{"bits":1},"conclusion":{"has":1}}],"left_open":[],"notes":[]},"conventions_from_file":""}],"next_id":4,"damaged":[]}`,
  )
  tab.visit("/")
  expect tab.texts(css(".examples .mark")) == ["yes", "yes, filled in", "unknown"]
  expect tab.count(css(".alert")) == 0
}

test "a name in older work that begins with the variable a is shown whole" {
  tab = open_blank_tab()
  tab.store(
    :local,
    "explorations",
    `{"projects":[{"id":3,"title":"Old","exploration":{"vocabulary":{"noun":"magma","names":[[0,"a b = b a"],[1,"a group"]]},"examples":[],"accepted":[{"premises":{"bits":1},"conclusion":{"has":1}}],"left_open":[],"notes":[]}}],"next_id":4}`,
  )
  tab.visit("/")
  expect tab.texts(css(".ledger .math")) == ["a b = b a ⇒ group"]
}
