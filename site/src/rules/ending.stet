// Shows that a session comes to an end, whatever the researcher answers.
import ./cells { Example }
import ./exploration { Exploration }
import ./logic { Conclusion, Statement }
import ./properties { PropertySet, max_properties }
import ./queue { agenda, questions }

pub type Reply = proved | left_open | counterexample(Example)

// Whether the statement has had no answer, either of its own or by way of another's.
spec fn is_waiting(exploration: Exploration, statement: Statement) -> Bool {
  exploration.is_in_question(statement) and not exploration.left_open.has(statement)
}

// Statements are numbered so that they can be counted.
const conclusion_count = max_properties + 1
const statement_count = 65536 * conclusion_count

spec fn number_of(statement: Statement) -> Int {
  conclusion = if statement.conclusion is :has(property) { Int(property) } else { max_properties }
  Int(statement.premises.bits) * conclusion_count + conclusion
}

// How many statements are waiting, of those whose numbers are under the limit.
spec fn count_waiting(exploration: Exploration, limit: Int) -> Int {
  claim result >= 0

  if limit <= 0 { return 0 }
  is_counted = any statement: Statement {
    number_of(statement) == limit - 1 and is_waiting(exploration, statement)
  }

  count_waiting(exploration, limit - 1) + Int(is_counted)
}

proof fn fewer_are_waiting(
  before: Exploration,
  after: Exploration,
  answered: Statement,
  limit: Int,
) {
  require every statement: Statement {
    is_waiting(before, statement) or not is_waiting(after, statement)
  }

  require is_waiting(before, answered) and not is_waiting(after, answered)
  claim count_waiting(after, limit) + Int(number_of(answered) < limit)
    <= count_waiting(before, limit)

  if limit > 0 { fewer_are_waiting(before, after, answered, limit - 1) }
}

fn answer(edit exploration: Exploration, question: Statement, reply: Reply) {
  proved require is_waiting(exploration, question)

  // There's always an answer that will be taken.
  claim succeeds or reply is :counterexample(_)

  // A question is never asked twice.
  claim if succeeds { not is_waiting(exploration, question) }
  claim every statement: Statement {
    is_waiting(old exploration, statement) or not is_waiting(exploration, statement)
  }

  match reply {
    :proved => exploration.accept(question)
    :left_open => exploration.leave_open(question)
    :counterexample(example) => exploration.refute(question, example)
  }
}

// Answers each question in turn, as the page does, and fails if a counterexample is refused.
pub fn answer_all(edit exploration: Exploration, reply_to: pure fn(Statement) -> Reply) {
  claim terminates
  claim if succeeds { questions(exploration).is_empty() }

  while agenda(exploration, none).first() is some(question) {
    decreases count_waiting(exploration, statement_count)

    spec before = exploration
    answer(edit exploration, question, reply_to(question))
    proof fewer_are_waiting(before, exploration, question, statement_count)
  }
}
