// A yes or a no for some of the properties, and what the theorems say about the rest. They may be
// an example's own, those of its row once that's filled in, or a form's, a hint's or a paste's.
import ./logic { Statement, breaks, closure, meets, obeys_all }
import ./properties { Property, PropertySet, max_properties, no_properties, set_of }

pub data Answers { has: PropertySet = no_properties, lacks: PropertySet = no_properties }

// All that is known of a counterexample to the statement.
pub fn Answers.breaking(statement: Statement) -> Answers {
  claim every object: PropertySet { result.fits(object) == breaks(object, statement) }

  premises = Answers { has: statement.premises }
  :has(property) = statement.conclusion else return premises
  Answers { ..premises, lacks: no_properties.plus(property) }
}

pub fn Answers.describing(object: PropertySet, known: PropertySet) -> Answers {
  claim every property in 0..max_properties {
    result.choice(property) == if known.has(property) { some(object.has(property)) } else { none }
  }

  claim result.fits(object)

  Answers { has: known.within(object), lacks: known.within(object.complement()) }
}

// A yes for each of the object's properties, and a no for every other.
pub fn Answers.complete(object: PropertySet) -> Answers {
  Answers { has: object, lacks: object.complement() }
}

pub spec fn Answers.fits(self, object: PropertySet) -> Bool {
  object.includes(@has) and not object.overlaps(@lacks)
}

// Whether the object fits the answers and obeys the theorems.
pub spec fn Answers.allows(self, theorems: [Statement], object: PropertySet) -> Bool {
  @fits(object) and obeys_all(object, theorems)
}

pub fn Answers.choice(self, property: Property) -> Bool? {
  if @has.has(property) { return true }
  if @lacks.has(property) { false } else { none }
}

pub fn Answers.given(self) -> PropertySet { @has.union(@lacks) }

// The properties that have no answer here, whether or not the theorems would give them one.
pub fn Answers.missing(self) -> PropertySet {
  claim every property in 0..max_properties { result.has(property) == (@choice(property) is none) }

  @given().complement()
}

pub fn Answers.choosing(self, property: Property, choice: Bool?) -> Answers {
  claim every other in 0..max_properties {
    result.choice(other) == if other == property { choice } else { @choice(other) }
  }

  claim every object: PropertySet {
    if @choice(property) is none and choice is some(answer) {
      result.fits(object) == (@fits(object) and object.has(property) == answer)
    }
  }

  claim @has.overlaps(@lacks) or not result.has.overlaps(result.lacks)
  claim result.missing()
    == if choice is none { @missing().plus(property) } else { @missing().minus(property) }

  Answers {
    has: if choice == true { @has.plus(property) } else { @has.minus(property) },
    lacks: if choice == false { @lacks.plus(property) } else { @lacks.minus(property) },
  }
}

// Both sets of answers at once. Nothing fits that if they disagree.
pub fn Answers.union(self, other: Answers) -> Answers {
  claim every object: PropertySet {
    result.fits(object) == (@fits(object) and other.fits(object))
  }

  Answers { has: @has.union(other.has), lacks: @lacks.union(other.lacks) }
}

// The same, but the newer answer is taken where they disagree.
pub fn Answers.updated(self, newer: Answers) -> Answers {
  claim every property in 0..max_properties {
    result.choice(property)
      == if newer.choice(property) is none { @choice(property) } else { newer.choice(property) }
  }

  newer.union(Answers { has: @has.within(newer.missing()), lacks: @lacks.within(newer.missing()) })
}

// Those of the newer answers that say the opposite of these.
pub fn Answers.reversed_by(self, newer: Answers) -> Answers {
  Answers { has: newer.has.within(@lacks), lacks: newer.lacks.within(@has) }
}

// Whether it has each of the other's answers.
pub fn Answers.includes(self, other: Answers) -> Bool {
  @has.includes(other.has) and @lacks.includes(other.lacks)
}

// The object with the fewest properties that fits the answers and obeys the theorems.
pub fn Answers.least_object(self, theorems: [Statement]) -> PropertySet? {
  claim if result is some(object) { @allows(theorems, object) }
  claim every object: PropertySet {
    if @allows(theorems, object) { result is some(least) and object.includes(least) }
  }

  all = try closure(theorems, @has)
  if all.overlaps(@lacks) { none } else { all }
}

pub fn Answers.is_possible(self, theorems: [Statement]) -> Bool {
  claim result == (any object: PropertySet { @allows(theorems, object) })

  @least_object(theorems) is not none
}

// Whether the object has the property, if that was chosen or the theorems leave no choice.
pub fn Answers.answer(self, theorems: [Statement], property: Property) -> Bool? {
  claim every object: PropertySet {
    if result is some(answer) and @allows(theorems, object) { object.has(property) == answer }
  }

  // A choice is always shown, and there is none only where either answer could be right.
  claim @choice(property) is none or result == @choice(property)
  claim if result is none and @is_possible(theorems) {
    (any object: PropertySet { @allows(theorems, object) and object.has(property) })
      and (any object: PropertySet { @allows(theorems, object) and not object.has(property) })
  }

  if @choice(property) is some(chosen) { return chosen }
  may_have = @choosing(property, true).is_possible(theorems)
  may_lack = @choosing(property, false).is_possible(theorems)
  if may_have == may_lack { none } else { may_have }
}

// These answers, with every one that the theorems force put in.
pub fn Answers.filled_in(self, theorems: [Statement]) -> Answers {
  claim every property in 0..max_properties {
    result.choice(property) == @answer(theorems, property)
  }

  claim not result.has.overlaps(result.lacks)

  var known = Answers {}
  for property in 0..max_properties {
    known = known.choosing(property, @answer(theorems, property))
  }

  known
}

// Whether the answers give every premise and deny the conclusion. A missing one does neither.
pub fn Answers.refutes(self, statement: Statement) -> Bool {
  claim if not @has.overlaps(@lacks) {
    result == (every object: PropertySet { not @fits(object) or breaks(object, statement) })
  }

  // If they don't, one of these two objects fits and obeys it.
  prove @has.overlaps(@lacks) or @fits(@has)
  prove @has.overlaps(@lacks) or @fits(@lacks.complement())

  @has.includes(statement.premises)
    and (statement.conclusion == :impossible or meets(@lacks, statement.conclusion))
}

// The columns that have no answer, and that the theorems don't fill in.
pub fn Answers.unknown(self, theorems: [Statement], columns: [Property]) -> List<Property> {
  columns.filter(property => @answer(theorems, property) is none)
}

// Answers no wherever there's no answer yet. That changes no other answer, and breaks no theorem.
pub fn Answers.denying_the_rest(self, theorems: [Statement], columns: [Property]) -> Answers {
  claim if @is_possible(theorems) {
    result.is_possible(theorems)
      and (every property in columns {
        result.answer(theorems, property) == (@answer(theorems, property) else false)
      })
  }

  unknown = @unknown(theorems, columns)
  denied = Answers { has: @has, lacks: @lacks.union(set_of(unknown)) }

  // The least object has only what's forced, so it lacks all the unknown ones at once.
  prove every object: PropertySet {
    denied.fits(object)
      == (@fits(object) and (every property in unknown { not object.has(property) }))
  }

  prove if @least_object(theorems) is some(least) {
    every property in unknown { not least.has(property) }
  }

  prove if @least_object(theorems) is some(least) { denied.allows(theorems, least) }
  denied
}

// Whether some object fits the answers and breaks no theorem but this one.
spec fn Answers.is_possible_without(self, theorem: Statement, theorems: [Statement]) -> Bool {
  any object: PropertySet {
    @fits(object) and (every other in theorems { other == theorem or not breaks(object, other) })
  }
}

// Some of the theorems that are enough to make the answers impossible, with none to spare.
pub fn Answers.objections(self, theorems: [Statement]) -> List<Statement> {
  claim every theorem in result { theorems.has(theorem) }
  claim if @is_possible(theorems) { result.is_empty() } else { not @is_possible(result) }
  claim every theorem in result { @is_possible_without(theorem, result) }

  if @is_possible(theorems) { return [] }
  var needed: List<Statement> = theorems
  for at, theorem in theorems {
    invariant every each in theorems[..at] {
      not needed.has(each) or @is_possible_without(each, needed)
    }

    others = needed.filter(other => other != theorem)
    if not @is_possible(others) { needed = others }
  }

  needed
}
