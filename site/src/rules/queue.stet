// The questions that are still to be asked, in order.
import ./answers { Answers }
import ./cells { Example, Row }
import ./conjectures { conjectures, conjectures_cover, is_conjecture, is_refuted }
import ./exploration { Exploration, verdict_by }
import ./logic { Statement, breaks, follows, is_consequence, meets, obeys_all }
import ./properties { PropertySet, max_properties }

// Whether the cells are known to have both a statement's premises and its conclusion.
pub fn is_evidence(cells: Answers, statement: Statement) -> Bool {
  claim result
    == (statement.conclusion != :impossible
      and (every p in 0..max_properties { cells.choice(p) == true or not statement.mentions(p) }))

  cells.has.includes(statement.premises) and meets(cells.has, statement.conclusion)
}

// Whether an example would refute the statement whatever its answers, even if it had none.
pub fn is_refuted_by_anything(theorems: [Statement], statement: Statement) -> Bool {
  claim if (any object: PropertySet { obeys_all(object, theorems) }) {
    result == (every object: PropertySet {
      not obeys_all(object, theorems) or breaks(object, statement)
    })
  }

  Example("", Answers {}).row(theorems).cells.refutes(statement)
}

// How many rows are known to have each property.
fn column_counts(rows: [Row]) -> [Size; max_properties] {
  var counts: [Size; max_properties] = [0; max_properties]
  for property in 0..max_properties {
    counts[property] = rows.count(row => row.cells.has.has(property))
  }

  counts
}

// The best-supported statement is the most general, so its proof does the most for the others.
// Among equals, the one that says the most has few premises, common ones, and a rare conclusion.
fn rank(rows: [Row], having: [Size; max_properties], statement: Statement) -> (Int, Int, Int, Int) {
  premises = statement.premises
  support = rows.count(row => is_evidence(row.cells, statement))
  with_premises = premises.members().sum(property => Int(having[property]))
  with_conclusion = if statement.conclusion is :has(property) { having[property] } else { 0 }
  (-support, premises.size(), -with_premises, with_conclusion)
}

pub fn questions(exploration: Exploration) -> List<Statement> {
  // A statement is never asked if it follows from the theorems or is refuted by a known example.
  claim every statement in result {
    not is_consequence(exploration.theorems, statement)
      and not is_refuted(exploration.rows(), statement)
  }

  // Every other conjecture is asked, unless that very statement was left open.
  claim every statement: Statement {
    result.has(statement)
      == (is_conjecture(exploration.rows(), statement)
        and exploration.is_in_question(statement)
        and not exploration.left_open.has(statement))
  }

  claim terminates
  claim never panics

  rows = exploration.rows()
  var queue = conjectures(rows, exploration.vocabulary.known())
  queue.retain(
    statement => not follows(exploration.theorems, statement)
      and not exploration.left_open.has(statement)
  )
  having = column_counts(rows)
  queue.sort_by(statement => rank(rows, having, statement))
  queue
}

// The same questions, led by one that the researcher has taken up, for as long as that's unsettled.
pub fn agenda(exploration: Exploration, taken_up: Statement?) -> List<Statement> {
  claim every statement in result {
    not is_consequence(exploration.theorems, statement)
      and not is_refuted(exploration.rows(), statement)
  }

  // A question that was left open is only asked again if it's taken up.
  claim every statement in result {
    statement == taken_up or not exploration.left_open.has(statement)
  }

  claim every statement: Statement {
    result.has(statement)
      == (questions(exploration).has(statement)
        or (statement == taken_up and exploration.is_in_question(statement)))
  }

  claim if taken_up is some(first) and exploration.is_in_question(first) {
    result.first() == first
  } else {
    result == questions(exploration)
  }

  queue = questions(exploration)
  if taken_up is some(first) and exploration.is_in_question(first) {
    return [first] + queue.filter(statement => statement != first)
  }

  queue
}

// The questions that were left open, and that nothing has settled since.
pub fn open_questions(exploration: Exploration) -> List<Statement> {
  claim every statement: Statement {
    result.has(statement)
      == (exploration.left_open.has(statement) and exploration.verdict(statement) == :unsettled)
  }

  rows = exploration.rows()
  exploration.left_open.filter(
    statement => verdict_by(rows, exploration.theorems, statement) == :unsettled
  )
}

// Other open questions that would settle this statement if they were proved. It's only ever shown,
// to explain why the statement is asked all the same.
pub fn would_follow_from(exploration: Exploration, statement: Statement) -> List<Statement> {
  claim every question in result {
    open_questions(exploration).has(question) and question != statement
  }

  claim result.is_empty() or is_consequence(result + exploration.theorems, statement)

  open = open_questions(exploration).filter(question => question != statement)
  Answers.breaking(statement)
    .objections(open + exploration.theorems)
    .filter(theorem => open.has(theorem))
}

// An exploration never ends early. Once the queue is empty, whatever is still unsettled is an open
// question or a case of one.
pub proof fn nothing_is_overlooked(exploration: Exploration, statement: Statement) {
  require questions(exploration).is_empty() and exploration.is_in_question(statement)
  claim any question in open_questions(exploration) { statement.is_case_of(question) }

  conjectures_cover(exploration.rows(), statement)
}
