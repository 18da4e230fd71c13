// Draws conjectures from a table of examples.
import ./cells { Row }
import ./logic { Conclusion, Statement }
import ./properties { PropertySet, max_properties }

pub fn is_refuted(rows: [Row], statement: Statement) -> Bool {
  claim result == (any row in rows { row.cells.refutes(statement) })

  rows.any(row => row.cells.refutes(statement))
}

// A conjecture is a statement that no example refutes, and that can't be made stronger: no premise
// can be dropped, and if no example is known to meet the premises, it says that nothing does.
pub fn is_conjecture(rows: [Row], statement: Statement) -> Bool {
  if statement.is_trivial() or is_refuted(rows, statement) { return false }
  ruled_out = Statement { premises: statement.premises, conclusion: :impossible }
  if statement != ruled_out and not is_refuted(rows, ruled_out) { return false }
  for premise in 0..max_properties {
    if statement.premises.has(premise) and not is_refuted(rows, statement.without(premise)) {
      return false
    }
  }

  true
}

// Whether one of the premises adds nothing, since every example that's known to have the others is
// known to have it too.
fn has_spare_premise(rows: [Row], premises: PropertySet) -> Bool {
  claim every conclusion: Conclusion {
    not (result and is_conjecture(rows, Statement { premises, conclusion }))
  }

  for spare in 0..max_properties {
    if not premises.has(spare) { continue }
    others = premises.minus(spare)
    if not rows.any(row => row.cells.has.within(premises) == others) {
      prove every row in rows {
        not row.cells.has.includes(others) or row.cells.has.includes(premises)
      }

      return true
    }
  }

  false
}

fn conjectures_from(rows: [Row], known: PropertySet, premises: PropertySet) -> List<Statement> {
  claim every statement: Statement {
    result.has(statement)
      == (statement.premises == premises
        and statement.is_about(known)
        and is_conjecture(rows, statement))
  }

  // Most sets of premises end here, which saves trying each conclusion.
  if not known.includes(premises) or has_spare_premise(rows, premises) { return [] }

  var found = List<Statement>()
  ruled_out = Statement { premises, conclusion: :impossible }
  if is_conjecture(rows, ruled_out) { found.push(ruled_out) }
  for property in 0..max_properties {
    invariant every statement: Statement {
      found.has(statement)
        == (statement.premises == premises
          and (if statement.conclusion is :has(other) { other < property and known.has(other) })
          and is_conjecture(rows, statement))
    }

    statement = Statement { premises, conclusion: :has(property) }
    if known.has(property) and is_conjecture(rows, statement) { found.push(statement) }
  }

  found
}

// All the conjectures about the known properties.
pub fn conjectures(rows: [Row], known: PropertySet) -> List<Statement> {
  claim every statement: Statement {
    result.has(statement) == (statement.is_about(known) and is_conjecture(rows, statement))
  }

  var found = List<Statement>()
  for bits in 0..=Int(known.bits) {
    invariant every statement: Statement {
      found.has(statement)
        == (statement.premises.bits < bits
          and statement.is_about(known)
          and is_conjecture(rows, statement))
    }

    found.append(conjectures_from(rows, known, PropertySet { bits: u16(bits) }))
  }

  found
}

// Nothing is lost by asking only conjectures: each statement that isn't refuted is a case of one.
pub proof fn conjectures_cover(rows: [Row], statement: Statement) {
  require not statement.is_trivial() and not is_refuted(rows, statement)
  claim any general: Statement {
    statement.is_case_of(general) and is_conjecture(rows, general)
  }

  decreases (statement.premises.bits, if statement.conclusion == :impossible { 0 } else { 1 })

  ruled_out = Statement { premises: statement.premises, conclusion: :impossible }
  if statement != ruled_out and not is_refuted(rows, ruled_out) {
    conjectures_cover(rows, ruled_out)
  }

  prove every premise in 0..max_properties {
    if statement.premises.has(premise) and not is_refuted(rows, statement.without(premise)) {
      any general: Statement {
        statement.is_case_of(general) and is_conjecture(rows, general)
      }
    }
  } by {
    conjectures_cover(rows, statement.without(premise))
  }
}
