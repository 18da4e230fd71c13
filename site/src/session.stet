// The exploration that's on the screen, and all that the researcher can do to it.
import ./rules/conjectures { Example }
import ./rules/exploration { Exploration, Refusal }
import ./rules/logic { Statement }
import ./rules/queue { agenda }
import ./rules/tally { tally }
import ./starters/starter { Starter }

pub type Answer = proved(Statement) | left_open(Statement) | example(Text)

// An answer and how things stood before it, from which the page says what it settled.
pub data Outcome {
  answer: Answer,
  asked: Statement?,
  queue_before: List<Statement>,
  unsettled_before: Int,
}

pub var exploration = Starter.groups.exploration()
pub var outcome: Outcome? = none
var taken_up: Statement? = none

pub live vocabulary = @exploration.vocabulary
pub live queue = agenda(@exploration, @taken_up)
pub live current = @queue.first()
pub live counts = tally(@exploration)

fn answer_with(answer: Answer, make_change: fn(edit Exploration) fails Refusal) {
  before = Outcome {
    answer,
    asked: @current,
    queue_before: @queue,
    unsettled_before: @counts.unsettled,
  }

  make_change(edit @exploration)
  @outcome = before
  @taken_up = none
}

pub fn accept(statement: Statement, note: Str) {
  answer_with(:proved(statement), it => it.accept(statement, note))
}

pub fn leave_open(statement: Statement, note: Str) {
  answer_with(:left_open(statement), it => it.leave_open(statement, note))
}

pub fn refute(statement: Statement, example: Example) {
  answer_with(:example(example.name), it => it.refute(statement, example))
}

pub fn add_example(example: Example) {
  answer_with(:example(example.name), it => it.add_example(example))
}

// Makes a statement the current conjecture, ahead of its turn.
pub fn take_up(statement: Statement) {
  @taken_up = statement
  @outcome = none
}
