// An object that is only partly described, and what the accepted statements say about the rest.
import ./logic { Statement, breaks, closure, obeys_all }
import ./properties { Property, PropertySet, no_properties, set_of }

pub data Draft { has: PropertySet = no_properties, lacks: PropertySet = no_properties }

// All that is known of a counterexample to the statement.
pub fn Draft.breaking(statement: Statement) -> Draft {
  claim every object: PropertySet { result.fits(object) == breaks(object, statement) }

  draft = Draft { has: statement.premises }
  :has(property) = statement.conclusion else return draft
  Draft { ..draft, lacks: no_properties.plus(property) }
}

pub fn Draft.describing(object: PropertySet, known: PropertySet) -> Draft {
  Draft { has: object, lacks: set_of(known.members().filter(property => not object.has(property))) }
}

spec fn Draft.fits(self, object: PropertySet) -> Bool {
  object.includes(@has) and not object.overlaps(@lacks)
}

pub fn Draft.choice(self, property: Property) -> Bool? {
  if @has.has(property) { return true }
  if @lacks.has(property) { false } else { none }
}

pub fn Draft.choosing(self, property: Property, choice: Bool?) -> Draft {
  Draft {
    has: if choice == true { @has.plus(property) } else { @has.minus(property) },
    lacks: if choice == false { @lacks.plus(property) } else { @lacks.minus(property) },
  }
}

// The object with the fewest properties that fits the draft and obeys the rules.
pub fn Draft.least_object(self, rules: [Statement]) -> PropertySet? {
  claim if result is some(object) { @fits(object) and obeys_all(object, rules) }
  claim every object: PropertySet {
    if @fits(object) and obeys_all(object, rules) { result is not none }
  }

  all = try closure(rules, @has)
  if all.overlaps(@lacks) { none } else { all }
}

pub fn Draft.is_possible(self, rules: [Statement]) -> Bool { @least_object(rules) is not none }

// Whether the object has the property, if that was chosen or the rules leave no choice.
pub fn Draft.answer(self, rules: [Statement], property: Property) -> Bool? {
  claim every object: PropertySet {
    if result is some(answer) and @fits(object) and obeys_all(object, rules) {
      object.has(property) == answer
    }
  }

  if @choice(property) is some(chosen) { return chosen }
  may_have = @choosing(property, true).is_possible(rules)
  may_lack = @choosing(property, false).is_possible(rules)
  if may_have == may_lack { none } else { may_have }
}

// Some of the rules that are enough to make the draft impossible, with none to spare.
pub fn Draft.objections(self, rules: [Statement]) -> List<Statement> {
  claim every rule in result { rules.has(rule) }
  claim if not @is_possible(rules) { not @is_possible(result) }

  if @is_possible(rules) { return [] }
  var needed: List<Statement> = rules
  for rule in rules {
    others = needed.filter(other => other != rule)
    if not @is_possible(others) { needed = others }
  }

  needed
}
