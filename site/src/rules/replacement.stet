// The theorems that keep what was proved through a property, once that is removed.
import ./logic { Statement, breaks, follows, is_consequence, obeys_all }
import ./properties { Property, PropertySet }
import ./summary { stands_alone }

// `first` concludes the property and `second` assumes it. The theorem goes straight from one to the
// other, as "A + C ⇒ D" does from "A ⇒ B" and "B + C ⇒ D".
pub data Shortcut { theorem: Statement, first: Statement, second: Statement }

fn concludes(theorem: Statement, property: Property) -> Bool {
  theorem.conclusion == :has(property) and not theorem.premises.has(property)
}

fn assumes(theorem: Statement, property: Property) -> Bool {
  theorem.premises.has(property) and theorem.conclusion != :has(property)
}

fn shortcut(first: Statement, second: Statement, property: Property) -> Shortcut {
  premises = first.premises.union(second.premises).minus(property)
  Shortcut { theorem: Statement { premises, conclusion: second.conclusion }, first, second }
}

spec fn Shortcut.is_from(self, theorems: [Statement], property: Property) -> Bool {
  theorems.has(@first)
    and theorems.has(@second)
    and concludes(@first, property)
    and assumes(@second, property)
    and self == shortcut(@first, @second, property)
}

fn shortcuts(theorems: [Statement], property: Property) -> List<Shortcut> {
  claim every each: Shortcut { result.has(each) == each.is_from(theorems, property) }

  seconds = theorems.filter(theorem => assumes(theorem, property))
  theorems
    .filter(theorem => concludes(theorem, property))
    .flat_map(first => seconds.map(second => shortcut(first, second, property)))
}

// Whether the object obeys the theorems, and those that the shortcuts add.
spec fn obeys_both(object: PropertySet, theorems: [Statement], added: [Shortcut]) -> Bool {
  obeys_all(object, theorems) and (every each in added { not breaks(object, each.theorem) })
}

fn joined(theorems: [Statement], added: [Shortcut]) -> List<Statement> {
  claim result == theorems + added.map(each => each.theorem)
  claim every object: PropertySet {
    obeys_all(object, result) == obeys_both(object, theorems, added)
  }

  theorems + added.map(each => each.theorem)
}

// Enough of the candidates to say, beside the theorems, what they all would, with none to spare.
fn needed_beside(theorems: [Statement], candidates: [Shortcut]) -> List<Shortcut> {
  claim every each in result { candidates.has(each) }
  claim every object: PropertySet {
    obeys_both(object, theorems, result) == obeys_both(object, theorems, candidates)
  }

  claim result.all_distinct(each => each.theorem)
  claim every each in result { is_needed(each, theorems, result) }

  // Most candidates end here, which keeps the second loop short.
  var found = List<Shortcut>()
  for at, each in candidates {
    invariant every object: PropertySet {
      obeys_both(object, theorems, found) == obeys_both(object, theorems, candidates[..at])
    }

    if not follows(joined(theorems, found), each.theorem) { found.push(each) }
  }

  var kept = copy found
  for at, each in found {
    invariant every one in kept { found.has(one) }
    invariant every earlier in found[..at] {
      not kept.has(earlier) or is_needed(earlier, theorems, kept)
    }

    others = kept.filter(other => other != each)
    if follows(joined(theorems, others), each.theorem) { kept = others }
  }

  kept
}

// Whether some object breaks this one's theorem, and obeys the theorems and the rest of those
// added.
spec fn is_needed(one: Shortcut, theorems: [Statement], added: [Shortcut]) -> Bool {
  any object: PropertySet {
    breaks(object, one.theorem)
      and obeys_all(object, theorems)
      and (every other in added { other == one or not breaks(object, other.theorem) })
  }
}

spec fn staying(theorems: [Statement], property: Property) -> [Statement] {
  theorems.filter(theorem => not theorem.mentions(property))
}

// Whether the object obeys the theorems, either with the property or without it.
spec fn can_obey(object: PropertySet, theorems: [Statement], property: Property) -> Bool {
  obeys_all(object.plus(property), theorems) or obeys_all(object.minus(property), theorems)
}

proof fn shortcuts_lose_nothing(
  theorems: [Statement],
  property: Property,
  all: [Shortcut],
  object: PropertySet,
) {
  require every each: Shortcut { all.has(each) == each.is_from(theorems, property) }
  claim obeys_both(object, staying(theorems, property), all) == can_obey(object, theorems, property)

  // An object that can't obey has a theorem against each choice. One of them stays, or they make a
  // shortcut that it breaks.
  prove every first in theorems {
    every second in theorems {
      if breaks(object.minus(property), first) and breaks(object.plus(property), second) {
        not obeys_both(object, staying(theorems, property), all)
      }
    }
  } by {
    prove if first.mentions(property) and second.mentions(property) {
      all.has(shortcut(first, second, property))
        and breaks(object, shortcut(first, second, property).theorem)
    }
  }

  // And whatever breaks a shortcut, or a theorem that stays, breaks a theorem with either choice.
  prove every each in all {
    if breaks(object, each.theorem) {
      breaks(object.minus(property), each.first) and breaks(object.plus(property), each.second)
    }
  }

  prove every theorem in staying(theorems, property) {
    not breaks(object, theorem) or not can_obey(object, theorems, property)
  } by {
    prove breaks(object, theorem) == breaks(object.plus(property), theorem)
  }
}

// What takes the place of the theorems that mention the property.
pub fn replacements(theorems: [Statement], property: Property) -> List<Shortcut> {
  claim every each in result {
    each.is_from(theorems, property) and is_needed(each, staying(theorems, property), result)
  }

  claim result.all_distinct(each => each.theorem)
  claim every object: PropertySet {
    obeys_both(object, staying(theorems, property), result) == can_obey(object, theorems, property)
  }

  all = shortcuts(theorems, property)
  prove every object: PropertySet {
    obeys_both(object, staying(theorems, property), all) == can_obey(object, theorems, property)
  } by {
    shortcuts_lose_nothing(theorems, property, all, object)
  }

  needed_beside(theorems.filter(theorem => not theorem.mentions(property)), all)
}

pub fn theorems_without(theorems: [Statement], property: Property) -> List<Statement> {
  spec kept = staying(theorems, property)
  spec added = replacements(theorems, property)
  claim result == kept + added.map(each => each.theorem)
  claim every each in added {
    not kept.has(each.theorem) and stands_alone(result, each.theorem)
  }

  claim every theorem in result { not theorem.mentions(property) }
  claim every known: PropertySet {
    if theorems.all(theorem => theorem.is_about(known)) {
      result.all(theorem => theorem.is_about(known.minus(property)))
    }
  }

  claim every object: PropertySet {
    if obeys_all(object, theorems) { obeys_all(object.minus(property), result) }
  }

  claim every statement: Statement {
    statement.mentions(property)
      or is_consequence(result, statement) == is_consequence(theorems, statement)
  }

  after = joined(
    theorems.filter(theorem => not theorem.mentions(property)),
    replacements(theorems, property),
  )
  prove every known: PropertySet {
    every each in added {
      if each.first.is_about(known) and each.second.is_about(known) { each.theorem.is_about(known) }
    }
  }

  prove every theorem in after {
    kept.has(theorem) or added.any(each => each.theorem == theorem)
  }

  // The new theorems allow just what the old ones did, with the property or without it. So an
  // object that breaks a statement under either set gives one that breaks it under the other.
  prove every object: PropertySet {
    obeys_all(object, after) == can_obey(object, theorems, property)
  }

  prove every object: PropertySet {
    if obeys_all(object, theorems) {
      obeys_all(object, after) and obeys_all(object.minus(property), after)
    }
  } by {
    prove object == object.plus(property) or object == object.minus(property)
  }

  prove every statement: Statement {
    every object: PropertySet {
      if not statement.mentions(property)
          and obeys_all(object, after)
          and breaks(object, statement) {
        not is_consequence(theorems, statement)
      }
    }
  }

  after
}
