// Statements, and what it means for one to follow from others. As far as logic is concerned, an
// object is just the set of properties that it has.
import ./properties { Property, PropertySet, max_properties }

pub type Conclusion = has(Property) | impossible

// "Whatever has all these premises has that property", or "nothing has all these premises".
pub data Statement { premises: PropertySet, conclusion: Conclusion }

pub fn meets(object: PropertySet, conclusion: Conclusion) -> Bool {
  conclusion is :has(property) and object.has(property)
}

pub fn breaks(object: PropertySet, statement: Statement) -> Bool {
  spec has_premises = every p in 0..max_properties {
    object.has(p) or not statement.premises.has(p)
  }

  spec has_conclusion = any p in 0..max_properties {
    statement.conclusion == :has(p) and object.has(p)
  }

  claim result == (has_premises and not has_conclusion)

  object.includes(statement.premises) and not meets(object, statement.conclusion)
}

pub spec fn obeys_all(object: PropertySet, theorems: [Statement]) -> Bool {
  every theorem in theorems { not breaks(object, theorem) }
}

// This is the definition, with no algorithm in it: no conceivable object obeys the theorems and
// breaks the statement.
pub spec fn is_consequence(theorems: [Statement], statement: Statement) -> Bool {
  every object: PropertySet {
    not (obeys_all(object, theorems) and breaks(object, statement))
  }
}

// Whatever has `start` and obeys the theorems has `forced` too.
spec fn forces(theorems: [Statement], start: PropertySet, forced: PropertySet) -> Bool {
  every object: PropertySet {
    if object.includes(start) and obeys_all(object, theorems) { object.includes(forced) }
  }
}

// All that the theorems force on an object that has `start`, or none if they leave no such object.
pub fn closure(theorems: [Statement], start: PropertySet) -> PropertySet? {
  claim match result {
    some(all) => all.includes(start) and obeys_all(all, theorems) and forces(theorems, start, all)
    none => is_consequence(theorems, Statement { premises: start, conclusion: :impossible })
  }

  claim terminates

  var all = start
  loop {
    invariant all.includes(start) and forces(theorems, start, all)
    decreases u16.max_value() - all.bits

    before = all
    for at, theorem in theorems {
      invariant all.includes(before) and forces(theorems, start, all)
      invariant if all == before { obeys_all(all, theorems[..at]) }

      if not all.includes(theorem.premises) { continue }
      :has(property) = theorem.conclusion else return none
      all = all.plus(property)
    }

    if all == before { return all }
  }
}

pub fn follows(theorems: [Statement], statement: Statement) -> Bool {
  claim result == is_consequence(theorems, statement)

  all = closure(theorems, statement.premises) else return true
  meets(all, statement.conclusion)
}

// The page never accepts a statement twice, but a file that was edited by hand may have it twice.
pub fn without_repeats(theorems: [Statement]) -> List<Statement> {
  claim result.all_distinct(theorem => theorem)
  claim every theorem: Statement { result.has(theorem) == theorems.has(theorem) }

  var once = List<Statement>()
  for theorem in theorems {
    if not once.has(theorem) { once.push(theorem) }
  }

  once
}

pub fn Statement.without(self, premise: Property) -> Statement {
  Statement { premises: @premises.minus(premise), conclusion: @conclusion }
}

// Whether it mentions nothing but these properties.
pub fn Statement.is_about(self, known: PropertySet) -> Bool {
  claim result == (every p in 0..max_properties { known.has(p) or not @mentions(p) })

  known.includes(@premises) and (@conclusion == :impossible or meets(known, @conclusion))
}

// Whether its conclusion is one of its own premises.
pub fn Statement.is_trivial(self) -> Bool {
  claim result == (every object: PropertySet { not breaks(object, self) })

  meets(@premises, @conclusion)
}

// Whether it's `general` itself, or comes from that by assuming more or concluding less.
pub fn Statement.is_case_of(self, general: Statement) -> Bool {
  claim every object: PropertySet {
    if result and breaks(object, self) { breaks(object, general) }
  }

  @premises.includes(general.premises)
    and (general.conclusion == @conclusion or general.conclusion == :impossible)
}

pub fn Statement.mentions(self, property: Property) -> Bool {
  // A statement that doesn't mention a property says the same of objects with it and without it.
  claim every object: PropertySet {
    result or breaks(object.plus(property), self) == breaks(object.minus(property), self)
  }

  claim if result { @premises.has(property) or @conclusion == :has(property) }

  @premises.has(property) or @conclusion == :has(property)
}
