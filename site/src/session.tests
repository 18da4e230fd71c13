// Plays long random sessions on the page, and compares all that it shows with the plain model.
import random
import test_tabs { BrowserTab, css, open_tab }
import ./model { Assertion, Model, Pasted, Row, alphabet, has_all }
import ./steps {
  alert, conjecture, counts, miss, press_each, rename_exploration, start_from, suspects,
  table_names, work_after,
}

with test_tabs

type Step =
  | prove
  | leave_open
  | refute
  | pick_suspect
  | take_up
  | add_example
  | paste
  | correct_example
  | remove_example
  | withdraw
  | add_property
  | remove_property
  | rename
  | answer_elsewhere
  | undo
  | undo_after_missed_save
  | reload

// Answers are the commonest steps, so that the queue gets emptied. The last four fill in
// cells, and make them unknown again.
const step_choices: List<Step> = Step.all
  + [:prove, :prove, :leave_open, :refute, :refute, :pick_suspect, :pick_suspect, :add_property]
  + [:prove, :add_example, :paste, :withdraw]

// The page, the model, and what the model was before each change that Undo can take back.
type Play {
  tab: BrowserTab,
  // This one shows another exploration.
  other_tab: BrowserTab,
  rng: random.Rng,
  model: Model,
  history: List<Model> = [],
  taken_up: Assertion? = none,
}

fn letters_in(text: Str) -> List<Text> {
  text
    .replace(",", " ")
    .replace(".", " ")
    .words()
    .list()
    .map(word => Text(word))
    .filter(word => alphabet.has(word))
}

fn read_formula(formula: Str) -> Assertion {
  (premises, conclusion) = formula.cut_text("⇒")
  Assertion {
    premises: letters_in(premises).sorted().join(""),
    conclusion: letters_in(conclusion else "").join(""),
  }
}

// The statement on the card, if there is one.
fn asked(tab: BrowserTab) -> Assertion? {
  if not tab.is_visible("Proved") { return none }
  sentence = conjecture(tab)
  var letters = letters_in(sentence)
  conclusion = if sentence.starts_with("Every") { letters.pop() else "" } else { "" }
  Assertion { premises: letters.sorted().join(""), conclusion }
}

fn Play.pick<T: Copy>(edit self, choices: [T]) -> T? {
  if choices.is_empty() { none } else { choices[@rng.below(choices.size)] }
}

// Describes the object in the open form, and returns its row if that could be saved. It presses
// only what isn't filled in, and leaves some unanswered. `given` has the columns that the form
// opened with an answer for, and `fixed` those of them that can't be taken back.
fn Play.save_as(edit self, name: Str, object: Str, given: [Text], fixed: [Text]) -> Row? {
  var row = Row { name, has: object }
  for letter in given + @model.columns.filter(each => not given.has(each)) {
    button = "{letter}: {if object.contains(letter) { "Yes" } else { "No" }}"
    is_left_out = not fixed.has(letter) and @rng.below(3) == 0
    is_pressed = @tab.attribute(button, "aria-pressed") == "true"
    if not given.has(letter) and (is_pressed or is_left_out) {
      row.not_own.add(letter)
      continue
    }

    if not is_pressed { press_each(@tab, [button]) }
    if is_left_out {
      press_each(@tab, [button])
      row.not_own.add(letter)
    }
  }

  @tab.type("Name", name)
  is_allowed = not @model.completions(row).is_empty()
  expect @tab.is_enabled("Save to the table") == is_allowed
  if is_allowed {
    expect @tab.texts(css(".unknown .math")) == @model.unknowns(row)
  }

  press_each(@tab, [if is_allowed { "Save to the table" } else { "Cancel" }])
  if is_allowed { row } else { none }
}

// Gives an example that might break the statement on the card as its counterexample.
fn Play.pick_suspect(edit self, name: Str) {
  statement = asked(@tab) else return
  row = @pick(@model.suspects(statement)) else return
  at = @model.rows.find(row) else return
  has = @pick(@model.completions(row).filter(object => statement.is_broken_by(object))) else return
  press_each(@tab, ["Pick {row.name}"])
  fixed = alphabet.filter(each => (statement.premises + statement.conclusion).contains(each))
  given = @model.columns.filter(each => fixed.has(each) or not row.not_own.contains(each))
  @model.rows[at] = @save_as(name, has, given, fixed) else panic("that object obeys the theorems")
}

// Takes up any unsettled statement under Look up.
fn Play.take_up(edit self) {
  statement = @pick(@model.statements().filter(each => @model.is_unsettled(each))) else return
  press_each(@tab, ["Look up"])
  for letter in @model.columns {
    if @tab.is_checked(letter) != statement.premises.contains(letter) { press_each(@tab, [letter]) }
  }

  premises = @model.columns.filter(letter => statement.premises.contains(letter))
  subject = if premises.is_empty() { "any object" } else { premises.join(" + ") }
  conclusion = if statement.conclusion.is_empty() { "impossible" } else { statement.conclusion }
  press_each(@tab, ["Take up {subject} ⇒ {conclusion}"])
  @taken_up = statement
}

// Pastes up to three rows, with old names or new, under some of the headings in any order.
fn Play.paste(edit self, name: Str) {
  var headings = copy @model.columns
  @rng.shuffle(edit headings)
  if @rng.below(2) == 0 { _ = headings.pop() }
  names = @model.rows.map(row => row.name) + ["{name} once", "{name} again"]
  var text = (["name"] + headings).join(","), pasted = List<Pasted>()
  for _ in 0..=@rng.below(3) {
    var row = Pasted { name: names[@rng.below(names.size)], answers: Map() }
    text.add("\n{row.name}")
    for letter in headings {
      mark = ["1", "", "?"][@rng.below(3)]
      text.add(",{mark}")
      if mark != "?" { row.answers[letter] = mark == "1" }
    }

    pasted.push(row)
  }

  press_each(@tab, ["Paste rows"])
  @tab.paste("Table", text)
  expected = @model.with_pasted(pasted)
  expect alert(@tab).is_empty() == (expected is not none)
  if expected is some(after) { expect_forecast(@tab, @model, after) }
  is_change = expected is not none and expected != @model
  expect @tab.is_enabled("Save to the table") == is_change
  press_each(@tab, [if is_change { "Save to the table" } else { "Cancel" }])
  @model = expected else return
}

fn expect_forecast(tab: BrowserTab, before: Model, after: Model) {
  added = (after.rows.size - before.rows.size).with_noun("example", "examples")
  updated = before.rows.count(row => not after.rows.has(row))
  summary = "{added} will be added, and {updated} updated."
  expect tab.texts(css(".forecast p"))[0]
    == if after == before { "Nothing would change." } else { summary }

  var reversals = List<Text>()
  for at, row in before.rows {
    turns = before.columns.filter_map(
      letter => match (row.own(letter), after.rows[at].own(letter)) {
        (some(true), some(false)) => some("{letter} from yes to no")
        (some(false), some(true)) => some("{letter} from no to yes")
        else => none
      }
    )
    if not turns.is_empty() { reversals.push("{row.name}: {turns.join(", ")}") }
  }

  expect tab.texts(css(".reversals li")) == reversals
}

// The new property takes the number of any that was removed.
fn Play.add_property(edit self) {
  letter = @pick(alphabet.filter(each => not @model.columns.has(each))) else return
  press_each(@tab, ["Add property"])
  @tab.type("Name", letter)
  for at in 0..@model.rows.size {
    match @rng.below(3) {
      0 => @model.rows[at].not_own += letter
      1 => press_each(@tab, ["{@model.rows[at].name}: No"])
      else => {
        press_each(@tab, ["{@model.rows[at].name}: Yes"])
        @model.rows[at].has += letter
      }
    }
  }

  press_each(@tab, ["Add to the table"])
  @model.columns.push(letter)
}

// The dialog has to warn of just the answers that are lost, and list theorems that keep the rest.
fn Play.remove_property(edit self) {
  letter = @pick(copy @model.columns) else return
  before = copy @model
  @model.remove_column(letter)
  press_each(@tab, ["Change {letter}"])
  warning = @tab.texts(css("dialog p")).join(" ")
  lost = before.open_questions().count(question => not @model.left_open.has(question))
  expect warning.contains("Theorem") == (@model.theorems != before.theorems)
  expect warning.contains(if lost > 0 { " {lost} open question" } else { "open question" })
    == (lost > 0)

  added = @tab.texts(css("dialog li")).map(read_formula)
  @model.theorems.extend(added)
  for each in @model.statements() { expect @model.is_proved(each) == before.is_proved(each) }
  for theorem in added {
    others = @model.theorems.filter(other => other != theorem)
    expect others.size == @model.theorems.size - 1
    expect not Model { ..@model, theorems: others }.is_proved(theorem)
  }

  press_each(@tab, ["Remove"])
  for at in 0..before.rows.size { @expect_same_cells(at, before) }
}

// After a removal, the page may make cells the row's own, but only those that it has to.
fn Play.expect_same_cells(edit self, at: Int, before: Model) {
  earlier = before.rows[at]
  shown = @tab.texts(css(".examples .mark"))[at * @model.columns.size..]
  var row = Row { name: earlier.name, has: "" }
  for column, letter in @model.columns {
    if shown[column].starts_with("yes") { row.has.add(letter) }
    if shown[column] != "yes" and shown[column] != "no" { row.not_own.add(letter) }
  }

  expect has_all(earlier.not_own, row.not_own)
  for letter in @model.columns {
    expect @model.cell(row, letter) == before.cell(earlier, letter)
    if earlier.not_own.contains(letter) and not row.not_own.contains(letter) {
      expect @model.cell(Row { ..row, not_own: row.not_own + letter }, letter) is none
    }
  }

  @model.rows[at] = row
}

// Takes a step on the page and in the model. `name` is for any example or title that it enters.
fn Play.perform(edit self, step: Step, name: Str) {
  match step {
    :prove => {
      @model.theorems.push(asked(@tab) else return)
      press_each(@tab, ["Proved"])
    }
    :leave_open => {
      statement = asked(@tab) else return
      if not @model.left_open.has(statement) { @model.left_open.push(statement) }
      press_each(@tab, ["Leave open"])
    }
    :refute => {
      statement = asked(@tab) else return
      has = @pick(@model.objects().filter(object => statement.is_broken_by(object))) else return
      press_each(@tab, ["Counterexample"])
      given = alphabet.filter(each => (statement.premises + statement.conclusion).contains(each))
      row = @save_as(name, has, given, given) else return
      @model.rows.push(row)
    }
    :pick_suspect => @pick_suspect(name)
    :take_up => @take_up()
    :add_example => {
      has = @pick(@model.objects()) else return
      press_each(@tab, ["Add example"])
      row = @save_as(name, has, [], []) else return
      @model.rows.push(row)
    }
    :paste => @paste(name)
    :correct_example => {
      at = @model.rows.find(@pick(copy @model.rows) else return) else return
      has = @pick(@model.objects()) else return
      press_each(@tab, ["Correct {@model.rows[at].name}"])
      expect @tab.texts(css(".unknown .math")) == @model.unknowns(@model.rows[at])
      own = @model.columns.filter(each => not @model.rows[at].not_own.contains(each))
      @model.rows[at] = @save_as(name, has, own, []) else return
    }
    :remove_example => {
      row = @pick(copy @model.rows) else return
      press_each(@tab, ["Correct {row.name}", "Remove"])
      @model.rows.retain(other => other != row)
    }
    :withdraw => {
      at = @model.theorems.find(@pick(copy @model.theorems) else return) else return
      press_each(@tab, ["Withdraw Theorem {at + 1}"])
      @model.theorems.remove(at)
    }
    :add_property => @add_property()
    :remove_property => @remove_property()
    :rename => {
      rename_exploration(@tab, title: name)
      @model.title = name
    }
    :answer_elsewhere => press_each(@other_tab, ["Leave open"])
    :undo_after_missed_save => {
      if @history.is_empty() { return }
      miss(@tab, work_after(@tab, other => rename_exploration(other, title: name)))
      press_each(@tab, ["Undo"])
      @model.title = name
      @history.clear()
    }
    :undo => {
      @model = @history.pop() else return
      press_each(@tab, ["Undo"])
    }
    :reload => {
      @tab.reload()
      @history.clear()
    }
  }
}

fn expect_to_match(tab: BrowserTab, model: Model, taken_up: Assertion?) {
  expect tab.texts(css(".subject .math")) == [model.title]
  expect tab.texts(css("th.property")) == model.columns
  expect table_names(tab) == model.rows.map(row => row.name)
  expect tab.texts(css(".examples .mark"))
    == model.rows.flat_map(row => model.columns.map(letter => {
      answer = model.cell(row, letter) else return "unknown"
      "{if answer { "yes" } else { "no" }}{if row.not_own.contains(letter) { ", filled in" } else { "" }}"
    }))

  for row in model.rows { expect not model.completions(row).is_empty() }
  expect tab.texts(css(".ledger .math")).map(read_formula)
    == model.theorems + model.open_questions()
  expect tab.count(css(".ledger .tag.success")) == model.theorems.size

  statements = model.statements()
  expect counts(tab) == [
    "{statements.count(each => model.is_proved(each))}",
    "{statements.count(each => model.is_refuted(each))}",
    "{statements.count(each => model.is_unsettled(each))}",
  ]

  expect taken_up is none or asked(tab) == taken_up
  statement = asked(tab) else {
    expect model.is_complete()
    return
  }

  expect suspects(tab) == model.suspects(statement).map(row => row.name)
  for each in [statement] + tab.texts(css(".up-next li")).map(read_formula) {
    expect model.is_unsettled(each) and (each == taken_up or not model.left_open.has(each))
  }
}

fn play_session(seed: u8, choices: [Step], step_count: Int) {
  (tab, other_tab) = (open_tab("/"), open_tab("/"))
  start_from(tab, "Letters", "name,a,b,c\nall,x,x,x\nsome,,x,x\nvague,?,?,")
  pasted: List<Row> = [
    Row { name: "all", has: "abc" },
    Row { name: "some", has: "bc" },
    Row { name: "vague", has: "", not_own: "ab" },
  ]
  var play = Play {
    tab,
    other_tab,
    rng: random.new(seed),
    model: Model { columns: ["a", "b", "c"], rows: pasted },
  }

  for number in 0..step_count {
    step = play.pick(choices) else panic("there are steps")
    before = copy play.model
    play.perform(step, "name {number}")
    if step is :leave_open | :reload or play.model != before { play.taken_up = none }
    is_undo = step is :undo | :undo_after_missed_save
    if not is_undo and play.model != before { play.history.push(before) }

    // The last answer leads to the results.
    press_each(play.tab, ["Explore"])
    expect_to_match(play.tab, play.model, play.taken_up)
    expect play.tab.is_enabled("Undo") == not play.history.is_empty()
  }
}

test "the page agrees with the plain model after every step" {
  set_time_limit(5m)
  play_session(each(1, 2, 3), step_choices, 70)
}

test "the page agrees with the plain model when half the steps are pastes" {
  set_time_limit(5m)
  others: List<Step> = [:prove, :prove, :leave_open, :add_property, :remove_property, :undo]
  play_session(4, others + List.filled(others.size, Step.paste), 50)
}
