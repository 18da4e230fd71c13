// An object that is only partly described, and what the theorems say about the rest.
import ./logic { Statement, breaks, closure, meets, obeys_all }
import ./properties { Property, PropertySet, max_properties, no_properties, set_of }

pub data Draft { has: PropertySet = no_properties, lacks: PropertySet = no_properties }

// All that is known of a counterexample to the statement.
pub fn Draft.breaking(statement: Statement) -> Draft {
  claim every object: PropertySet { result.fits(object) == breaks(object, statement) }

  draft = Draft { has: statement.premises }
  :has(property) = statement.conclusion else return draft
  Draft { ..draft, lacks: no_properties.plus(property) }
}

pub fn Draft.describing(object: PropertySet, known: PropertySet) -> Draft {
  claim every property in 0..max_properties {
    result.choice(property) == if known.has(property) { some(object.has(property)) } else { none }
  }

  claim result.fits(object)

  Draft { has: known.within(object), lacks: known.within(object.complement()) }
}

pub spec fn Draft.fits(self, object: PropertySet) -> Bool {
  object.includes(@has) and not object.overlaps(@lacks)
}

// Whether the object fits the draft and obeys the theorems.
pub spec fn Draft.allows(self, theorems: [Statement], object: PropertySet) -> Bool {
  @fits(object) and obeys_all(object, theorems)
}

pub fn Draft.choice(self, property: Property) -> Bool? {
  if @has.has(property) { return true }
  if @lacks.has(property) { false } else { none }
}

pub fn Draft.blanks(self) -> PropertySet {
  claim every property in 0..max_properties { result.has(property) == (@choice(property) is none) }

  @has.union(@lacks).complement()
}

pub fn Draft.choosing(self, property: Property, choice: Bool?) -> Draft {
  claim every other in 0..max_properties {
    result.choice(other) == if other == property { choice } else { @choice(other) }
  }

  claim every object: PropertySet {
    if @choice(property) is none and choice is some(answer) {
      result.fits(object) == (@fits(object) and object.has(property) == answer)
    }
  }

  Draft {
    has: if choice == true { @has.plus(property) } else { @has.minus(property) },
    lacks: if choice == false { @lacks.plus(property) } else { @lacks.minus(property) },
  }
}

// Both drafts' answers at once. Nothing fits that if they disagree.
pub fn Draft.union(self, other: Draft) -> Draft {
  claim every object: PropertySet {
    result.fits(object) == (@fits(object) and other.fits(object))
  }

  Draft { has: @has.union(other.has), lacks: @lacks.union(other.lacks) }
}

// The same, but the newer answer is taken where they disagree.
pub fn Draft.updated(self, newer: Draft) -> Draft {
  claim every property in 0..max_properties {
    result.choice(property)
      == if newer.choice(property) is none { @choice(property) } else { newer.choice(property) }
  }

  newer.union(Draft { has: @has.within(newer.blanks()), lacks: @lacks.within(newer.blanks()) })
}

// Whether it has each of the other's answers.
pub fn Draft.includes(self, other: Draft) -> Bool {
  @has.includes(other.has) and @lacks.includes(other.lacks)
}

// The object with the fewest properties that fits the draft and obeys the theorems.
pub fn Draft.least_object(self, theorems: [Statement]) -> PropertySet? {
  claim if result is some(object) { @allows(theorems, object) }
  claim every object: PropertySet {
    if @allows(theorems, object) { result is some(least) and object.includes(least) }
  }

  all = try closure(theorems, @has)
  if all.overlaps(@lacks) { none } else { all }
}

pub fn Draft.is_possible(self, theorems: [Statement]) -> Bool {
  claim result == (any object: PropertySet { @allows(theorems, object) })

  @least_object(theorems) is not none
}

// Whether the object has the property, if that was chosen or the theorems leave no choice.
pub fn Draft.answer(self, theorems: [Statement], property: Property) -> Bool? {
  claim every object: PropertySet {
    if result is some(answer) and @allows(theorems, object) { object.has(property) == answer }
  }

  // A choice is always shown, and a blank is left only where either answer could be right.
  claim @choice(property) is none or result == @choice(property)
  claim if result is none and @is_possible(theorems) {
    (any object: PropertySet { @allows(theorems, object) and object.has(property) })
      and (any object: PropertySet { @allows(theorems, object) and not object.has(property) })
  }

  if @choice(property) is some(chosen) { return chosen }
  may_have = @choosing(property, true).is_possible(theorems)
  may_lack = @choosing(property, false).is_possible(theorems)
  if may_have == may_lack { none } else { may_have }
}

// The draft with every answer that the theorems force put in.
pub fn Draft.filled_in(self, theorems: [Statement]) -> Draft {
  claim every property in 0..max_properties {
    result.choice(property) == @answer(theorems, property)
  }

  claim not result.has.overlaps(result.lacks)

  var known = Draft {}
  for property in 0..max_properties {
    invariant not known.has.overlaps(known.lacks)
    invariant every earlier in 0..property { known.choice(earlier) == @answer(theorems, earlier) }

    known = known.choosing(property, @answer(theorems, property))
  }

  known
}

// Whether the answers give every premise and deny the conclusion. A blank does neither.
pub fn Draft.refutes(self, statement: Statement) -> Bool {
  claim if not @has.overlaps(@lacks) {
    result == (every object: PropertySet { not @fits(object) or breaks(object, statement) })
  }

  // If they don't, one of these two objects fits and obeys it.
  prove @has.overlaps(@lacks) or @fits(@has)
  prove @has.overlaps(@lacks) or @fits(@lacks.complement())

  @has.includes(statement.premises)
    and (statement.conclusion == :impossible or meets(@lacks, statement.conclusion))
}

// The columns that still have no answer.
pub fn Draft.undecided(self, theorems: [Statement], columns: [Property]) -> List<Property> {
  columns.filter(property => @answer(theorems, property) is none)
}

// Answers no wherever there's no answer yet. That changes no other answer, and breaks no theorem.
pub fn Draft.denying_the_rest(self, theorems: [Statement], columns: [Property]) -> Draft {
  claim if @is_possible(theorems) {
    result.is_possible(theorems)
      and (every property in columns {
        result.answer(theorems, property) == (@answer(theorems, property) else false)
      })
  }

  blanks = @undecided(theorems, columns)
  draft = Draft { has: @has, lacks: @lacks.union(set_of(blanks)) }

  // The least object has only what's forced, so it lacks all the blanks at once.
  prove every object: PropertySet {
    draft.fits(object)
      == (@fits(object) and (every property in blanks { not object.has(property) }))
  }

  prove if @least_object(theorems) is some(least) {
    every property in blanks { not least.has(property) }
  }

  prove if @least_object(theorems) is some(least) { draft.allows(theorems, least) }
  draft
}

// Whether some object fits the draft and breaks no theorem but this one.
spec fn Draft.is_possible_without(self, theorem: Statement, theorems: [Statement]) -> Bool {
  any object: PropertySet {
    @fits(object) and (every other in theorems { other == theorem or not breaks(object, other) })
  }
}

// Some of the theorems that are enough to make the draft impossible, with none to spare.
pub fn Draft.objections(self, theorems: [Statement]) -> List<Statement> {
  claim every theorem in result { theorems.has(theorem) }
  claim if @is_possible(theorems) { result.is_empty() } else { not @is_possible(result) }
  claim every theorem in result { @is_possible_without(theorem, result) }

  if @is_possible(theorems) { return [] }
  var needed: List<Statement> = theorems
  for at, theorem in theorems {
    invariant every each in theorems[..at] {
      not needed.has(each) or @is_possible_without(each, needed)
    }

    others = needed.filter(other => other != theorem)
    if not @is_possible(others) { needed = others }
  }

  needed
}
