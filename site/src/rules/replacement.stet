// The theorems that keep what was proved through a property, once that is removed.
import ./logic { Statement, breaks, follows, is_consequence, obeys_all }
import ./properties { Property, PropertySet }
import ./summary { stands_alone }

// `first` concludes the property and `second` assumes it. The theorem goes straight from one to the
// other, as "A + C ⇒ D" does from "A ⇒ B" and "B + C ⇒ D".
pub data Shortcut { theorem: Statement, first: Statement, second: Statement }

fn concludes(rule: Statement, property: Property) -> Bool {
  rule.conclusion == :has(property) and not rule.premises.has(property)
}

fn assumes(rule: Statement, property: Property) -> Bool {
  rule.premises.has(property) and rule.conclusion != :has(property)
}

fn shortcut(first: Statement, second: Statement, property: Property) -> Shortcut {
  premises = first.premises.union(second.premises).minus(property)
  Shortcut { theorem: Statement { premises, conclusion: second.conclusion }, first, second }
}

spec fn Shortcut.is_from(self, rules: [Statement], property: Property) -> Bool {
  rules.has(@first)
    and rules.has(@second)
    and concludes(@first, property)
    and assumes(@second, property)
    and self == shortcut(@first, @second, property)
}

fn shortcuts(rules: [Statement], property: Property) -> List<Shortcut> {
  claim every each: Shortcut { result.has(each) == each.is_from(rules, property) }

  seconds = rules.filter(rule => assumes(rule, property))
  rules
    .filter(rule => concludes(rule, property))
    .flat_map(first => seconds.map(second => shortcut(first, second, property)))
}

// Whether the object obeys the rules and the shortcuts' theorems.
spec fn obeys_both(object: PropertySet, rules: [Statement], added: [Shortcut]) -> Bool {
  obeys_all(object, rules) and (every each in added { not breaks(object, each.theorem) })
}

fn joined(rules: [Statement], added: [Shortcut]) -> List<Statement> {
  claim result == rules + added.map(each => each.theorem)
  claim every object: PropertySet {
    obeys_all(object, result) == obeys_both(object, rules, added)
  }

  rules + added.map(each => each.theorem)
}

// Enough of the candidates to say, beside the rules, what they all would, with none to spare.
fn needed_beside(rules: [Statement], candidates: [Shortcut]) -> List<Shortcut> {
  claim every each in result { candidates.has(each) }
  claim every object: PropertySet {
    obeys_both(object, rules, result) == obeys_both(object, rules, candidates)
  }

  claim result.all_distinct(each => each.theorem)
  claim every each in result { is_needed(each, rules, result) }

  // Most candidates end here, which keeps the second loop short.
  var found = List<Shortcut>()
  for at, each in candidates {
    invariant every object: PropertySet {
      obeys_both(object, rules, found) == obeys_both(object, rules, candidates[..at])
    }

    if not follows(joined(rules, found), each.theorem) { found.push(each) }
  }

  var kept = copy found
  for at, each in found {
    invariant every one in kept { found.has(one) }
    invariant every earlier in found[..at] {
      not kept.has(earlier) or is_needed(earlier, rules, kept)
    }

    others = kept.filter(other => other != each)
    if follows(joined(rules, others), each.theorem) { kept = others }
  }

  kept
}

// Whether some object breaks this one's theorem, and obeys the rules and the rest of those added.
spec fn is_needed(one: Shortcut, rules: [Statement], added: [Shortcut]) -> Bool {
  any object: PropertySet {
    breaks(object, one.theorem)
      and obeys_all(object, rules)
      and (every other in added { other == one or not breaks(object, other.theorem) })
  }
}

spec fn staying(rules: [Statement], property: Property) -> [Statement] {
  rules.filter(rule => not rule.mentions(property))
}

// Whether the object obeys the rules, either with the property or without it.
spec fn can_obey(object: PropertySet, rules: [Statement], property: Property) -> Bool {
  obeys_all(object.plus(property), rules) or obeys_all(object.minus(property), rules)
}

proof fn shortcuts_lose_nothing(
  rules: [Statement],
  property: Property,
  all: [Shortcut],
  object: PropertySet,
) {
  require every each: Shortcut { all.has(each) == each.is_from(rules, property) }
  claim obeys_both(object, staying(rules, property), all) == can_obey(object, rules, property)

  // An object that can't obey has a rule against each choice. One of them stays, or they make a
  // shortcut that it breaks.
  prove every first in rules {
    every second in rules {
      if breaks(object.minus(property), first) and breaks(object.plus(property), second) {
        not obeys_both(object, staying(rules, property), all)
      }
    }
  } by {
    prove if first.mentions(property) and second.mentions(property) {
      all.has(shortcut(first, second, property))
        and breaks(object, shortcut(first, second, property).theorem)
    }
  }

  // And whatever breaks a shortcut, or a rule that stays, breaks a rule with either choice.
  prove every each in all {
    if breaks(object, each.theorem) {
      breaks(object.minus(property), each.first) and breaks(object.plus(property), each.second)
    }
  }

  prove every rule in staying(rules, property) {
    not breaks(object, rule) or not can_obey(object, rules, property)
  } by {
    prove breaks(object, rule) == breaks(object.plus(property), rule)
  }
}

// What takes the place of the rules that mention the property.
pub fn replacements(rules: [Statement], property: Property) -> List<Shortcut> {
  claim every each in result {
    each.is_from(rules, property) and is_needed(each, staying(rules, property), result)
  }

  claim result.all_distinct(each => each.theorem)
  claim every object: PropertySet {
    obeys_both(object, staying(rules, property), result) == can_obey(object, rules, property)
  }

  all = shortcuts(rules, property)
  prove every object: PropertySet {
    obeys_both(object, staying(rules, property), all) == can_obey(object, rules, property)
  } by {
    shortcuts_lose_nothing(rules, property, all, object)
  }

  needed_beside(rules.filter(rule => not rule.mentions(property)), all)
}

pub fn rules_without(rules: [Statement], property: Property) -> List<Statement> {
  spec kept = staying(rules, property)
  spec added = replacements(rules, property)
  claim result == kept + added.map(each => each.theorem)
  claim every each in added {
    not kept.has(each.theorem) and stands_alone(result, each.theorem)
  }

  claim every rule in result { not rule.mentions(property) }
  claim every known: PropertySet {
    if rules.all(rule => rule.is_about(known)) {
      result.all(rule => rule.is_about(known.minus(property)))
    }
  }

  claim every object: PropertySet {
    if obeys_all(object, rules) { obeys_all(object.minus(property), result) }
  }

  claim every statement: Statement {
    statement.mentions(property)
      or is_consequence(result, statement) == is_consequence(rules, statement)
  }

  theorems =
    joined(rules.filter(rule => not rule.mentions(property)), replacements(rules, property))
  prove every known: PropertySet {
    every each in added {
      if each.first.is_about(known) and each.second.is_about(known) { each.theorem.is_about(known) }
    }
  }

  prove every known: PropertySet {
    every rule in theorems {
      not rules.all(each => each.is_about(known)) or rule.is_about(known)
    }
  }

  prove every rule in theorems { kept.has(rule) or added.any(each => each.theorem == rule) }

  // The new rules allow just what the old ones did, with the property or without it. So an object
  // that breaks a statement under either set gives one that breaks it under the other.
  prove every object: PropertySet {
    obeys_all(object, theorems) == can_obey(object, rules, property)
  }

  prove every object: PropertySet {
    if obeys_all(object, rules) {
      obeys_all(object, theorems) and obeys_all(object.minus(property), theorems)
    }
  } by {
    prove object == object.plus(property) or object == object.minus(property)
  }

  prove every statement: Statement {
    every object: PropertySet {
      if not statement.mentions(property)
          and obeys_all(object, theorems)
          and breaks(object, statement) {
        not is_consequence(rules, statement)
      }
    }
  }

  theorems
}
