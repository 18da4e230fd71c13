// The exploration that's on the screen, and all that the researcher can do to it.
import widgets/toasts
import ./projects
import ./rules/cells { Example }
import ./rules/exploration { Exploration, Refusal, Verdict, verdict_by }
import ./rules/logic { Statement }
import ./rules/properties { Property }
import ./rules/queue { agenda }
import ./rules/tally { tally }

pub table Screen | title: Str {
  explore        | "Explore"
  lookup         | "Look up"
  results        | "Results"
}

pub type Answer = proved(Statement) | left_open(Statement) | example(Text) | correction(Text)

// An answer and how things stood before it, from which the page says what it settled.
pub data Outcome {
  answer: Answer,
  asked: Statement?,
  queue_before: List<Statement>,
  unsettled_before: Int,
}

pub var screen = Screen.explore

// Each of these lasts only until the next change, so it's kept with the revision that it's for.
var latest_outcome: (Int, Outcome)? = none
var latest_pick: (Int, Statement)? = none

fn if_fresh<T: Copy>(kept: (Int, T)?) -> T? {
  (revision, value) = try kept
  if revision == projects.revision { value } else { none }
}

pub live exploration = projects.shown.exploration
pub live vocabulary = @exploration.vocabulary
pub live outcome = if_fresh(@latest_outcome)
live taken_up = if_fresh(@latest_pick)

// Whatever is slow to work out reads this, so that it isn't done again as a note is typed.
pub live facts = @exploration.without_notes()
pub live rows = @facts.rows()
pub live queue = agenda(@facts, @taken_up)
pub live current = @queue.first()
pub live counts = tally(@facts)

pub fn verdict(statement: Statement) -> Verdict { verdict_by(@rows, @facts.accepted, statement) }

// Takes in other tabs' saves, and says whether the statement still reads and stands as it was
// shown. A new property takes the number of one that was removed, so it could now mean something
// else.
fn is_as_shown(statement: Statement) -> Bool {
  names = copy @vocabulary.names
  verdict_shown = verdict(statement)
  is_same = projects.refresh()
    and names.all(
      (each, name) => not statement.mentions(each) or @vocabulary.names.get(each) == name
    )
    and verdict(statement) == verdict_shown

  if not is_same {
    toasts.show("Nothing was saved, since another tab had just changed that statement.")
  }

  is_same
}

fn answer_with(answer: Answer, make_change: pure fn(edit Exploration) fails Refusal) {
  before = Outcome {
    answer,
    asked: @current,
    queue_before: @queue,
    unsettled_before: @counts.unsettled,
  }

  projects.change(make_change)
  @latest_outcome = (projects.revision, before)
  if @queue.is_empty() { @screen = :results }
}

pub fn accept(statement: Statement) {
  if is_as_shown(statement) { answer_with(:proved(statement), it => it.accept(statement)) }
}

pub fn leave_open(statement: Statement) {
  if is_as_shown(statement) {
    answer_with(:left_open(statement), it => it.leave_open(statement))
  }
}

pub fn write_note(statement: Statement, note: Str) {
  if is_as_shown(statement) { projects.write_note(statement, note) }
}

pub fn refute(statement: Statement, example: Example) {
  answer_with(:example(example.name), it => it.refute(statement, example))
}

// Updates a row that's already in the table, so that it refutes the statement.
pub fn refute_by_row(statement: Statement, original: Example, example: Example) {
  only_adds = example.own_answers().includes(original.own_answers())
  answer_with(
    if only_adds { :example(example.name) } else { :correction(example.name) },
    it => it.refute_by_row(statement, original.name, example),
  )
}

pub fn add_example(example: Example) {
  answer_with(:example(example.name), it => it.add_example(example))
}

// Makes a statement the current conjecture, ahead of its turn.
pub fn take_up(statement: Statement) {
  @latest_pick = (projects.revision, statement)
  @latest_outcome = none
  @screen = :explore
  Window.focus("question")
}

pub fn show(screen: Screen) { @screen = screen }

pub fn withdraw(statement: Statement) {
  if is_as_shown(statement) { projects.change(it => it.withdraw(statement)) }
}

pub fn remove_example(name: Str) { projects.change(it => it.remove_example(name)) }

pub fn correct_example(name: Str, example: Example) {
  projects.change(it => it.correct_example(name, example))
}

pub fn paste(pasted: [Example]) { projects.change(it => it.paste(pasted)) }

pub fn add_property(name: Str, answers: Map<Text, Bool>) {
  projects.change(it => _ = it.add_property(name, answers))
}

pub fn remove_property(property: Property) { projects.change(it => it.remove_property(property)) }

pub fn rename_property(property: Property, name: Str) {
  projects.change(it => it.rename_property(property, name))
}
