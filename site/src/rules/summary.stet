// The compact form of what an exploration has found.
import ./conjectures { Example, is_refuted }
import ./logic { Conclusion, Statement, breaks, follows, obeys_all, without_repeats }
import ./properties { PropertySet, max_properties }

// Whether some object breaks this rule and none of the others, so that it doesn't follow from them.
pub spec fn stands_alone(rules: [Statement], rule: Statement) -> Bool {
  any object: PropertySet {
    breaks(object, rule) and (every other in rules { other == rule or not breaks(object, other) })
  }
}

// The order of the rules doesn't matter.
pub proof fn same_rules_say_the_same(rules: [Statement], others: [Statement]) {
  require (every rule in rules { others.has(rule) }) and (every rule in others { rules.has(rule) })
  claim every object: PropertySet { obeys_all(object, others) == obeys_all(object, rules) }
  claim every rule in others {
    if stands_alone(rules, rule) { stands_alone(others, rule) }
  }
}

// The accepted statements, without those that have since come to follow from the rest.
pub fn essential_theorems(accepted: [Statement]) -> List<Statement> {
  claim every rule in result { accepted.has(rule) and stands_alone(result, rule) }
  claim every object: PropertySet { obeys_all(object, result) == obeys_all(object, accepted) }
  claim result.all_distinct(rule => rule)

  var kept = without_repeats(accepted)
  for at, rule in accepted {
    invariant every each in accepted[..at] { not kept.has(each) or stands_alone(kept, each) }

    others = kept.filter(other => other != rule)
    if follows(others, rule) { kept = others }
  }

  kept
}

// Whether the others refute every statement that this object does.
fn is_superfluous(object: PropertySet, others: [Example]) -> Bool {
  claim result == (every statement: Statement {
    not breaks(object, statement) or is_refuted(others, statement)
  })

  for property in 0..max_properties {
    invariant every earlier in 0..property {
      object.has(earlier)
        or is_refuted(others, Statement { premises: object, conclusion: :has(earlier) })
    }

    statement = Statement { premises: object, conclusion: :has(property) }
    if breaks(object, statement) and not is_refuted(others, statement) { return false }
  }

  is_refuted(others, Statement { premises: object, conclusion: :impossible })
}

// Whether the example refutes this statement, and none of the others does.
pub spec fn alone_refutes(examples: [Example], example: Example, statement: Statement) -> Bool {
  breaks(example.properties, statement)
    and (every other in examples { other == example or not breaks(other.properties, statement) })
}

spec fn is_needed(examples: [Example], example: Example) -> Bool {
  any statement: Statement { alone_refutes(examples, example, statement) }
}

// Enough of the examples to refute all that the whole table does. Of two that are alike, the
// earlier is kept.
pub fn essential_examples(examples: [Example]) -> List<Example> {
  claim every example in result { examples.has(example) and is_needed(result, example) }
  claim if examples.all_distinct(each => each.name) { result.all_distinct(each => each.name) }
  claim every statement: Statement {
    is_refuted(result, statement) == is_refuted(examples, statement)
  }

  var kept: List<Example> = examples
  for at, example in reverse examples {
    invariant every each in examples[at..] { not kept.has(each) or is_needed(kept, each) }

    others = kept.filter(other => other != example)
    if is_superfluous(example.properties, others) { kept = others }
  }

  kept
}

// An example, and a short statement that it alone refutes.
pub data Separation { example: Example, refutes: Statement }

// Drops as many premises as can go before one of the examples refutes the statement.
fn shortened(statement: Statement, examples: [Example]) -> Statement {
  claim statement.premises.includes(result.premises) and result.conclusion == statement.conclusion
  claim is_refuted(examples, result) == is_refuted(examples, statement)

  var short = statement
  for premise in statement.premises.members() {
    if not is_refuted(examples, short.without(premise)) { short = short.without(premise) }
  }

  short
}

// A short statement that the object refutes and the others don't.
fn shown_by(object: PropertySet, others: [Example], known: PropertySet) -> Statement {
  proved require known.includes(object) and others.all(other => known.includes(other.properties))
  proved require any statement: Statement {
    breaks(object, statement) and not is_refuted(others, statement)
  }

  claim breaks(object, result) and not is_refuted(others, result) and result.is_about(known)
  claim never panics

  conclusions = known.members().map(property => Conclusion.has(property)) + [:impossible]
  candidates = conclusions
    .map(conclusion => Statement { premises: object, conclusion })
    .filter(statement => not statement.is_trivial() and not is_refuted(others, statement))

  // Whatever the object alone refutes, it still does with all its own properties as the premises.
  prove every statement: Statement {
    if breaks(object, statement) and not is_refuted(others, statement) {
      candidates.has(Statement {
        premises: object,
        conclusion: if statement.conclusion is :has(p) and known.has(p) {
          :has(p)
        } else {
          :impossible
        },
      })
    }
  }

  candidates
      .map(statement => shortened(statement, others))
      .min_by(statement => (statement.conclusion == :impossible, statement.premises.size()))
    else panic("an essential example refutes something that the others don't")
}

pub fn separations(examples: [Example], known: PropertySet) -> List<Separation> {
  proved require examples.all(example => known.includes(example.properties))
  claim result.map(each => each.example) == essential_examples(examples)
  claim every each in result {
    alone_refutes(essential_examples(examples), each.example, each.refutes)
      and each.refutes.is_about(known)
  }

  essential = essential_examples(examples)
  essential.map(example => {
    others = essential.filter(other => other != example)
    prove is_needed(essential, example)
    prove every statement: Statement {
      if alone_refutes(essential, example, statement) { not is_refuted(others, statement) }
    }

    Separation { example, refutes: shown_by(example.properties, others, known) }
  })
}

// Gathers the statements that have the same premises, in the order that they first appear.
pub fn by_premises(statements: [Statement]) -> Map<PropertySet, List<Statement>> {
  claim every premises, group in result {
    not group.is_empty() and group == statements.filter(statement => statement.premises == premises)
  }

  claim every statement in statements { result.has(statement.premises) }

  var groups = Map<PropertySet, List<Statement>>()
  for statement in statements { groups.get_or_insert(statement.premises, []).push(statement) }
  groups
}
