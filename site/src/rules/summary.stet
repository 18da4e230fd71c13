// The compact form of what an exploration has found.
import ./conjectures { Example, is_refuted }
import ./logic { Conclusion, Statement, breaks, follows, obeys_all }
import ./properties { PropertySet, max_properties }

// Whether some object breaks this rule and none of the others, so that it doesn't follow from them.
spec fn stands_alone(rules: [Statement], rule: Statement) -> Bool {
  any object: PropertySet {
    breaks(object, rule) and (every other in rules { other == rule or not breaks(object, other) })
  }
}

// The accepted statements, without those that have since come to follow from the rest.
pub fn essential_theorems(accepted: [Statement]) -> List<Statement> {
  claim every rule in result { accepted.has(rule) and stands_alone(result, rule) }
  claim every object: PropertySet { obeys_all(object, result) == obeys_all(object, accepted) }

  var kept: List<Statement> = accepted
  for at, rule in accepted {
    invariant every each in accepted[..at] { not kept.has(each) or stands_alone(kept, each) }

    others = kept.filter(other => other != rule)
    if follows(others, rule) { kept = others }
  }

  kept
}

// Whether the others refute every statement that this object does.
fn is_superfluous(object: PropertySet, others: [Example]) -> Bool {
  claim result == (every statement: Statement {
    not breaks(object, statement) or is_refuted(others, statement)
  })

  for property in 0..max_properties {
    invariant every earlier in 0..property {
      object.has(earlier)
        or is_refuted(others, Statement { premises: object, conclusion: :has(earlier) })
    }

    statement = Statement { premises: object, conclusion: :has(property) }
    if breaks(object, statement) and not is_refuted(others, statement) { return false }
  }

  is_refuted(others, Statement { premises: object, conclusion: :impossible })
}

// Enough of the examples to refute all that the whole table does. Of two that are alike, the
// earlier is kept.
pub fn essential_examples(examples: [Example]) -> List<Example> {
  claim every example in result { examples.has(example) }
  claim every statement: Statement {
    is_refuted(result, statement) == is_refuted(examples, statement)
  }

  var kept: List<Example> = examples
  for _, example in reverse examples {
    others = kept.filter(other => other != example)
    if is_superfluous(example.properties, others) { kept = others }
  }

  kept
}

// An example, and a short statement that it alone refutes.
pub data Separation { example: Example, refutes: Statement }

// Drops as many premises as can go before one of the examples refutes the statement.
fn shortened(statement: Statement, examples: [Example]) -> Statement {
  var short = statement
  for premise in statement.premises.members() {
    if not is_refuted(examples, short.without(premise)) { short = short.without(premise) }
  }

  short
}

pub fn separations(examples: [Example], known: PropertySet) -> List<Separation> {
  essential = essential_examples(examples)
  conclusions = known.members().map(property => Conclusion.has(property)) + [:impossible]
  essential.map(example => {
    others = essential.filter(other => other != example)
    refutes = conclusions
        .map(conclusion => Statement { premises: example.properties, conclusion })
        .filter(statement => not statement.is_trivial() and not is_refuted(others, statement))
        .map(statement => shortened(statement, others))
        .min_by(statement => (statement.conclusion == :impossible, statement.premises.size()))
      else panic("an essential example refutes something that the others don't")
    Separation { example, refutes }
  })
}

// Gathers the statements that have the same premises, in the order that they first appear.
pub fn by_premises(statements: [Statement]) -> Map<PropertySet, List<Statement>> {
  var groups = Map<PropertySet, List<Statement>>()
  for statement in statements { groups.get_or_insert(statement.premises, []).push(statement) }
  groups
}
