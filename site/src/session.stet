// The exploration that's on the screen, and all that the researcher can do to it. Whatever
// saves asks `may_save` first. A form passes its own basis, and is told whether the save was made.
import ./basis { Basis, basis_of, may_save }
import ./projects
import ./rules/cells { Example }
import ./rules/exploration { Exploration, Refusal, Verdict, verdict_by }
import ./rules/logic { Statement }
import ./rules/properties { Property }
import ./rules/queue { agenda }
import ./rules/table_text { read_rows }
import ./rules/tally { tally }

pub table Screen | title: Str {
  explore        | "Explore"
  lookup         | "Look up"
  results        | "Results"
}

pub type Reply = proved(Statement) | left_open(Statement) | example(Text) | correction(Text)

// An answer and how things stood before it, from which the page says what it settled.
pub data Outcome {
  reply: Reply,
  asked: Statement?,
  queue_before: List<Statement>,
  unsettled_before: Int,
}

pub var screen = Screen.explore

// Each of these lasts only until the next change, so it's kept with the revision that it's for.
var latest_outcome: (Int, Outcome)? = none
var latest_pick: (Int, Statement)? = none

fn if_fresh<T: Copy>(kept: (Int, T)?) -> T? {
  (revision, value) = try kept
  if revision == projects.revision { value } else { none }
}

pub live exploration = projects.shown.exploration
pub live vocabulary = @exploration.vocabulary
pub live outcome = if_fresh(@latest_outcome)
live taken_up = if_fresh(@latest_pick)

// Whatever is slow to work out reads this, so that it isn't done again as a note is typed.
pub live facts = @exploration.without_notes()
pub live rows = @facts.rows()
pub live queue = agenda(@facts, @taken_up)
pub live current = @queue.first()
pub live counts = tally(@facts)

pub fn verdict(statement: Statement) -> Verdict { verdict_by(@rows, @facts.theorems, statement) }

fn change(basis: Basis, make_change: pure fn(edit Exploration) fails Refusal) -> Bool {
  if not may_save(basis) { return false }
  projects.change(make_change)
  true
}

// The same, for a change whose outcome the page reports.
fn answer_with(
  basis: Basis,
  reply: Reply,
  make_change: pure fn(edit Exploration) fails Refusal,
) -> Bool {
  if not may_save(basis) { return false }
  before = Outcome {
    reply,
    asked: @current,
    queue_before: @queue,
    unsettled_before: @counts.unsettled,
  }

  projects.change(make_change)
  @latest_outcome = (projects.revision, before)
  if @queue.is_empty() { @screen = :results }
  true
}

pub fn accept(statement: Statement) {
  _ = answer_with(basis_of(statement), :proved(statement), it => it.accept(statement))
}

pub fn leave_open(statement: Statement) {
  _ = answer_with(basis_of(statement), :left_open(statement), it => it.leave_open(statement))
}

pub fn write_note(statement: Statement, note: Str) {
  if may_save(basis_of(statement)) { projects.write_note(statement, note) }
}

pub fn refute(basis: Basis, statement: Statement, example: Example) -> Bool {
  answer_with(basis, :example(example.name), it => it.refute(statement, example))
}

// Updates a row that's already in the table, so that it refutes the statement.
pub fn refute_by_row(
  basis: Basis,
  statement: Statement,
  original: Example,
  example: Example,
) -> Bool {
  only_adds = example.own_answers().includes(original.own_answers())
  answer_with(
    basis,
    if only_adds { :example(example.name) } else { :correction(example.name) },
    it => it.refute_by_row(statement, original.name, example),
  )
}

pub fn add_example(basis: Basis, example: Example) -> Bool {
  answer_with(basis, :example(example.name), it => it.add_example(example))
}

// Makes a statement the current conjecture, ahead of its turn.
pub fn take_up(statement: Statement) {
  @latest_pick = (projects.revision, statement)
  @latest_outcome = none
  @screen = :explore
  Window.focus("question")
}

pub fn show(screen: Screen) { @screen = screen }

pub fn withdraw(basis: Basis, statement: Statement) {
  _ = change(basis, it => it.withdraw(statement))
}

pub fn remove_example(basis: Basis, name: Str) -> Bool {
  change(basis, it => it.remove_example(name))
}

pub fn correct_example(basis: Basis, name: Str, example: Example) -> Bool {
  change(basis, it => it.correct_example(name, example))
}

// The text is read after the check, which may bring news of another word for its corner.
pub fn paste(basis: Basis, text: Str) -> Bool {
  if not may_save(basis) { return false }
  pasted = read_rows(@vocabulary, text)
  projects.change(it => it.paste(pasted))
  true
}

pub fn add_property(basis: Basis, name: Str, answers: Map<Text, Bool>) -> Bool {
  change(basis, it => _ = it.add_property(name, answers))
}

pub fn remove_property(basis: Basis, property: Property) -> Bool {
  change(basis, it => it.remove_property(property))
}

pub fn rename_property(basis: Basis, property: Property, name: Str) -> Bool {
  change(basis, it => it.rename_property(property, name))
}

pub fn rename(basis: Basis, title: Str, noun: Str) -> Bool {
  if not may_save(basis) { return false }
  projects.rename(title, noun)
  true
}
