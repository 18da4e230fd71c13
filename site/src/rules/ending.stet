// Shows that a session comes to an end, whatever the researcher answers.
import ./answers { Answers }
import ./cells { Example }
import ./exploration { Exploration, Refusal }
import ./logic { Conclusion, Statement, breaks }
import ./properties { PropertySet, max_properties }
import ./queue { agenda, questions }

pub type Reply = proved | left_open | counterexample(Example) | picked(name: Text)

// Whether the statement has had no answer, either of its own or by way of another's.
spec fn is_waiting(exploration: Exploration, statement: Statement) -> Bool {
  exploration.is_in_question(statement) and not exploration.left_open.has(statement)
}

// Statements are numbered so that they can be counted.
const conclusion_count = max_properties + 1
const statement_count = 65536 * conclusion_count

spec fn number_of(statement: Statement) -> Int {
  conclusion = if statement.conclusion is :has(property) { Int(property) } else { max_properties }
  Int(statement.premises.bits) * conclusion_count + conclusion
}

// How many statements are waiting, of those whose numbers are under the limit.
spec fn count_waiting(exploration: Exploration, limit: Int) -> Int {
  claim result >= 0

  if limit <= 0 { return 0 }
  is_counted = any statement: Statement {
    number_of(statement) == limit - 1 and is_waiting(exploration, statement)
  }

  count_waiting(exploration, limit - 1) + Int(is_counted)
}

proof fn fewer_are_waiting(
  before: Exploration,
  after: Exploration,
  answered: Statement,
  limit: Int,
) {
  require every statement: Statement {
    is_waiting(before, statement) or not is_waiting(after, statement)
  }

  require is_waiting(before, answered) and not is_waiting(after, answered)
  claim count_waiting(after, limit) + Int(number_of(answered) < limit)
    <= count_waiting(before, limit)

  if limit > 0 { fewer_are_waiting(before, after, answered, limit - 1) }
}

// Picks a row as the counterexample, and saves its form as that opens.
fn pick(edit exploration: Exploration, question: Statement, name: Str) {
  proved require exploration.is_in_question(question)

  // Any example that might break the question can be picked, and that never unsettles anything.
  claim succeeds or name.is_blank() or not (old exploration).suspects(question).has(name)
  claim if succeeds { exploration.verdict(question) == :refuted }
  claim identical(exploration.vocabulary, old exploration.vocabulary)
    and exploration.left_open == old exploration.left_open
  claim every other: Statement {
    old exploration.verdict(other) == :unsettled
      or exploration.verdict(other) == old exploration.verdict(other)
  }

  original = exploration.example(name) else fail Refusal.no_name
  if not original.might_break(exploration.theorems, question) { fail Refusal.obeys_the_statement }
  (answers, known) = (original.answers_to_break(question), exploration.vocabulary.known())
  example = Example.answering(name, original.note, answers, known)

  prove not answers.has.overlaps(answers.lacks)
  proof picked_row_has_the_answers(original, example, question, known)

  // The row can now turn out in just those of its old ways that break the question.
  prove every object: PropertySet {
    example.can_be(exploration.theorems, object)
      == (original.can_be(exploration.theorems, object) and breaks(object, question))
  }

  exploration.refute_by_row(question, name, example)
}

proof fn picked_row_has_the_answers(
  original: Example,
  example: Example,
  question: Statement,
  known: PropertySet,
) {
  spec answers = original.answers_to_break(question)

  require original.is_about(known) and question.is_about(known)
  require not answers.has.overlaps(answers.lacks)
  require example == Example.answering(example.name, example.note, answers, known)

  claim example.own_answers() == answers and answers.includes(original.own_answers())

  spec own = original.own_answers()
  prove known.includes(own.has) and own.lacks.includes(known.complement())
  prove answers == own.union(Answers.breaking(question))
  prove known.includes(answers.has) and answers.lacks.includes(known.complement())
}

fn answer(edit exploration: Exploration, question: Statement, reply: Reply) {
  proved require is_waiting(exploration, question)

  // There's always an answer that will be taken.
  claim succeeds or reply is :counterexample(_) | :picked(_)

  // A question is never asked twice.
  claim if succeeds { not is_waiting(exploration, question) }
  claim every statement: Statement {
    is_waiting(old exploration, statement) or not is_waiting(exploration, statement)
  }

  match reply {
    :proved => exploration.accept(question)
    :left_open => exploration.leave_open(question)
    :counterexample(example) => exploration.refute(question, example)
    :picked(name) => pick(edit exploration, question, name)
  }
}

// Answers each question in turn, as the page does, and fails if a counterexample is refused.
pub fn answer_all(edit exploration: Exploration, reply_to: pure fn(Statement) -> Reply) {
  claim terminates
  claim if succeeds { questions(exploration).is_empty() }

  while agenda(exploration, none).first() is some(question) {
    decreases count_waiting(exploration, statement_count)

    spec before = exploration
    answer(edit exploration, question, reply_to(question))
    proof fewer_are_waiting(before, exploration, question, statement_count)
  }
}
