// The compact form of what an exploration has found.
import ./answers { Answers }
import ./cells { Row }
import ./conjectures { is_refuted }
import ./logic { Conclusion, Statement, breaks, follows, obeys_all, without_repeats }
import ./properties { PropertySet, max_properties }

// Whether some object breaks this theorem and none of the others, so that it doesn't follow from
// them.
pub spec fn stands_alone(theorems: [Statement], theorem: Statement) -> Bool {
  any object: PropertySet {
    breaks(object, theorem)
      and (every other in theorems { other == theorem or not breaks(object, other) })
  }
}

// The order of the theorems doesn't matter.
pub proof fn same_theorems_say_the_same(theorems: [Statement], others: [Statement]) {
  require (every theorem in theorems { others.has(theorem) })
    and (every theorem in others { theorems.has(theorem) })
  claim every object: PropertySet { obeys_all(object, others) == obeys_all(object, theorems) }
  claim every theorem in others {
    if stands_alone(theorems, theorem) { stands_alone(others, theorem) }
  }
}

// The theorems, without those that have since come to follow from the rest.
pub fn essential_theorems(theorems: [Statement]) -> List<Statement> {
  claim every theorem in result { theorems.has(theorem) and stands_alone(result, theorem) }
  claim every object: PropertySet { obeys_all(object, result) == obeys_all(object, theorems) }
  claim result.all_distinct(theorem => theorem)

  var kept = without_repeats(theorems)
  for at, theorem in theorems {
    invariant every each in theorems[..at] { not kept.has(each) or stands_alone(kept, each) }

    others = kept.filter(other => other != theorem)
    if follows(others, theorem) { kept = others }
  }

  kept
}

// Whether the others refute every statement that these cells do.
fn is_superfluous(cells: Answers, others: [Row]) -> Bool {
  claim result == (every statement: Statement {
    not cells.refutes(statement) or is_refuted(others, statement)
  })

  for property in 0..max_properties {
    invariant every earlier in 0..property {
      not cells.lacks.has(earlier)
        or is_refuted(others, Statement { premises: cells.has, conclusion: :has(earlier) })
    }

    statement = Statement { premises: cells.has, conclusion: :has(property) }
    if cells.refutes(statement) and not is_refuted(others, statement) { return false }
  }

  is_refuted(others, Statement { premises: cells.has, conclusion: :impossible })
}

// Whether the row refutes this statement, and none of the others does.
pub spec fn alone_refutes(rows: [Row], row: Row, statement: Statement) -> Bool {
  row.cells.refutes(statement)
    and (every other in rows { other == row or not other.cells.refutes(statement) })
}

spec fn is_needed(rows: [Row], row: Row) -> Bool {
  any statement: Statement { alone_refutes(rows, row, statement) }
}

// Enough of the rows to refute all that the whole table does. Of two that are alike, the earlier is
// kept.
pub fn essential_examples(rows: [Row]) -> List<Row> {
  claim every row in result { rows.has(row) and is_needed(result, row) }
  claim if rows.all_distinct(each => each.example.name) {
    result.all_distinct(each => each.example.name)
  }

  claim every statement: Statement { is_refuted(result, statement) == is_refuted(rows, statement) }

  var kept: List<Row> = rows
  for at, row in reverse rows {
    invariant every each in rows[at..] { not kept.has(each) or is_needed(kept, each) }

    others = kept.filter(other => other != row)
    if is_superfluous(row.cells, others) { kept = others }
  }

  kept
}

// An example's row, and a short statement that it alone refutes.
pub data Separation { row: Row, refutes: Statement }

// Drops as many premises as can go before one of the rows refutes the statement.
fn shortened(statement: Statement, rows: [Row]) -> Statement {
  claim statement.premises.includes(result.premises) and result.conclusion == statement.conclusion
  claim is_refuted(rows, result) == is_refuted(rows, statement)

  var short = statement
  for premise in statement.premises.members() {
    if not is_refuted(rows, short.without(premise)) { short = short.without(premise) }
  }

  short
}

// Whether the cells have a no wherever there's no column.
pub spec fn is_within(cells: Answers, known: PropertySet) -> Bool {
  known.includes(cells.has) and cells.lacks.includes(known.complement())
}

// A short statement that the cells refute and the others don't.
fn shown_by(cells: Answers, others: [Row], known: PropertySet) -> Statement {
  proved require is_within(cells, known) and others.all(other => is_within(other.cells, known))
  proved require any statement: Statement {
    cells.refutes(statement) and not is_refuted(others, statement)
  }

  claim cells.refutes(result) and not is_refuted(others, result) and result.is_about(known)
  claim never panics

  conclusions = known.members().map(property => Conclusion.has(property)) + [:impossible]
  candidates = conclusions
    .map(conclusion => Statement { premises: cells.has, conclusion })
    .filter(statement => cells.refutes(statement) and not is_refuted(others, statement))

  // Whatever they alone refute, they still do with each of their yeses as a premise.
  prove every statement: Statement {
    if cells.refutes(statement) and not is_refuted(others, statement) {
      candidates.has(Statement {
        premises: cells.has,
        conclusion: if statement.conclusion is :has(p) and known.has(p) {
          :has(p)
        } else {
          :impossible
        },
      })
    }
  } by {
    spec strongest = Statement { premises: cells.has, conclusion: statement.conclusion }
    prove cells.refutes(strongest) and not is_refuted(others, strongest)
    prove if statement.conclusion is :has(p) and not known.has(p) {
      not is_refuted(others, Statement { premises: cells.has, conclusion: :impossible })
    }
  }

  candidates
      .map(statement => shortened(statement, others))
      .min_by(statement => (statement.conclusion == :impossible, statement.premises.size()))
    else panic("an essential example refutes something that the others don't")
}

pub fn separations(rows: [Row], known: PropertySet) -> List<Separation> {
  proved require rows.all(row => is_within(row.cells, known))
  claim result.map(each => each.row) == essential_examples(rows)
  claim every each in result {
    alone_refutes(essential_examples(rows), each.row, each.refutes) and each.refutes.is_about(known)
  }

  essential = essential_examples(rows)
  essential.map(row => {
    others = essential.filter(other => other != row)
    prove is_needed(essential, row)
    prove every statement: Statement {
      if alone_refutes(essential, row, statement) { not is_refuted(others, statement) }
    }

    Separation { row, refutes: shown_by(row.cells, others, known) }
  })
}

// Gathers the statements that have the same premises, in the order that they first appear.
pub fn by_premises(statements: [Statement]) -> Map<PropertySet, List<Statement>> {
  claim every premises, group in result {
    not group.is_empty() and group == statements.filter(statement => statement.premises == premises)
  }

  claim every statement in statements { result.has(statement.premises) }

  var groups = Map<PropertySet, List<Statement>>()
  for statement in statements { groups.get_or_insert(statement.premises, []).push(statement) }
  groups
}
