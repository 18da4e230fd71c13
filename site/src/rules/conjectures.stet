// Draws conjectures from a table of examples.
import ./logic { Conclusion, Statement, breaks }
import ./properties { PropertySet, max_properties, no_properties }

pub data Example {
  key name: Text,
  properties: PropertySet,
  note: Text = "",
  // The cells in which the theorems gave the yes or the no. All the others are the example's own.
  filled_in: PropertySet = no_properties,
}

pub fn is_refuted(examples: [Example], statement: Statement) -> Bool {
  claim result == (any example in examples { breaks(example.properties, statement) })

  examples.any(example => breaks(example.properties, statement))
}

// A conjecture is a statement that every example obeys, and that can't be made stronger: no premise
// can be dropped, and if no example meets the premises, it says that nothing does.
pub fn is_conjecture(examples: [Example], statement: Statement) -> Bool {
  if statement.is_trivial() or is_refuted(examples, statement) { return false }
  ruled_out = Statement { premises: statement.premises, conclusion: :impossible }
  if statement != ruled_out and not is_refuted(examples, ruled_out) { return false }
  for premise in 0..max_properties {
    if statement.premises.has(premise) and not is_refuted(examples, statement.without(premise)) {
      return false
    }
  }

  true
}

// Whether one of the premises adds nothing, since every example that has the others has it too.
fn has_spare_premise(examples: [Example], premises: PropertySet) -> Bool {
  claim every conclusion: Conclusion {
    not (result and is_conjecture(examples, Statement { premises, conclusion }))
  }

  for spare in 0..max_properties {
    if not premises.has(spare) { continue }
    others_force_it = Statement { premises: premises.minus(spare), conclusion: :has(spare) }
    if not is_refuted(examples, others_force_it) { return true }
  }

  false
}

fn conjectures_from(
  examples: [Example],
  known: PropertySet,
  premises: PropertySet,
) -> List<Statement> {
  claim every statement: Statement {
    result.has(statement)
      == (statement.premises == premises
        and statement.is_about(known)
        and is_conjecture(examples, statement))
  }

  // Most sets of premises end here, which saves trying each conclusion.
  if not known.includes(premises) or has_spare_premise(examples, premises) { return [] }

  var found = List<Statement>()
  ruled_out = Statement { premises, conclusion: :impossible }
  if is_conjecture(examples, ruled_out) { found.push(ruled_out) }
  for property in 0..max_properties {
    invariant every statement: Statement {
      found.has(statement)
        == (statement.premises == premises
          and (if statement.conclusion is :has(other) { other < property and known.has(other) })
          and is_conjecture(examples, statement))
    }

    statement = Statement { premises, conclusion: :has(property) }
    if known.has(property) and is_conjecture(examples, statement) { found.push(statement) }
  }

  found
}

// All the conjectures about the known properties.
pub fn conjectures(examples: [Example], known: PropertySet) -> List<Statement> {
  claim every statement: Statement {
    result.has(statement) == (statement.is_about(known) and is_conjecture(examples, statement))
  }

  var found = List<Statement>()
  for bits in 0..=Int(known.bits) {
    invariant every statement: Statement {
      found.has(statement)
        == (statement.premises.bits < bits
          and statement.is_about(known)
          and is_conjecture(examples, statement))
    }

    found.append(conjectures_from(examples, known, PropertySet { bits: u16(bits) }))
  }

  found
}

// Nothing is lost by asking only conjectures: each statement that the examples obey is a case of
// one.
pub proof fn conjectures_cover(examples: [Example], statement: Statement) {
  require not statement.is_trivial() and not is_refuted(examples, statement)
  claim any general: Statement {
    statement.is_case_of(general) and is_conjecture(examples, general)
  }

  decreases (statement.premises.bits, if statement.conclusion == :impossible { 0 } else { 1 })

  ruled_out = Statement { premises: statement.premises, conclusion: :impossible }
  if statement != ruled_out and not is_refuted(examples, ruled_out) {
    conjectures_cover(examples, ruled_out)
  }

  prove every premise in 0..max_properties {
    if statement.premises.has(premise) and not is_refuted(examples, statement.without(premise)) {
      any general: Statement {
        statement.is_case_of(general) and is_conjecture(examples, general)
      }
    }
  } by {
    conjectures_cover(examples, statement.without(premise))
  }
}
