// The exploration that's on the screen, and all that the researcher can do to it.
import ./rules/conjectures { Example }
import ./rules/logic { Statement }
import ./rules/queue { questions }
import ./starters/starter { Starter }

pub var exploration = Starter.groups.exploration()

pub live vocabulary = @exploration.vocabulary
pub live queue = questions(@exploration)
pub live current = @queue.first()

pub fn accept(statement: Statement, note: Str) { @exploration.accept(statement, note) }
pub fn leave_open(statement: Statement, note: Str) { @exploration.leave_open(statement, note) }
pub fn refute(statement: Statement, example: Example) { @exploration.refute(statement, example) }
pub fn add_example(example: Example) { @exploration.add_example(example) }
