// Which of the cells that theorems filled in are in doubt. That's worked out afresh and never
// saved, so a cell is trusted again as soon as the theorems force it again.
import ./conjectures { Example }
import ./draft { Draft }
import ./logic { Statement, breaks, obeys_all }
import ./properties { Property, PropertySet, max_properties, set_of }

spec fn has_own_cells_of(object: PropertySet, example: Example) -> Bool {
  every p in 0..max_properties {
    example.filled_in.has(p) or object.has(p) == example.properties.has(p)
  }
}

// Whether every object that has the example's own cells and obeys the rules has this cell too.
spec fn is_forced(example: Example, rules: [Statement], cell: Property) -> Bool {
  every object: PropertySet {
    if has_own_cells_of(object, example) and obeys_all(object, rules) {
      object.has(cell) == example.properties.has(cell)
    }
  }
}

pub fn own_answers(example: Example) -> Draft {
  claim every p in 0..max_properties {
    result.choice(p)
      == if example.filled_in.has(p) { none } else { some(example.properties.has(p)) }
  }

  claim every object: PropertySet { result.fits(object) == has_own_cells_of(object, example) }

  Draft.describing(example.properties, example.filled_in.complement())
}

pub fn is_in_doubt(example: Example, rules: [Statement], cell: Property) -> Bool {
  claim result == (example.filled_in.has(cell) and not is_forced(example, rules, cell))

  // A cell that the theorems no longer vouch for is never passed over, and an own one never marked.
  claim result or is_forced(example, rules, cell)

  example.filled_in.has(cell)
    and own_answers(example).choosing(cell, not example.properties.has(cell)).is_possible(rules)
}

// The names of the examples that have a cell in doubt.
pub fn examples_to_check(examples: [Example], rules: [Statement]) -> List<Text> {
  claim every name: Text {
    result.has(name) == (any example in examples {
      example.name == name and (any cell in 0..max_properties { is_in_doubt(example, rules, cell) })
    })
  }

  examples.filter(example => not doubts(example, rules).is_empty()).map(example => example.name)
}

pub fn doubts(example: Example, rules: [Statement]) -> PropertySet {
  claim every cell in 0..max_properties { result.has(cell) == is_in_doubt(example, rules, cell) }

  set_of(example.filled_in.members().filter(cell => is_in_doubt(example, rules, cell)))
}

// Whether a rule about the property gives this cell's answer in a single step.
fn hangs_on(example: Example, rules: [Statement], cell: Property, property: Property) -> Bool {
  has = example.properties
  otherwise = if has.has(cell) { has.minus(cell) } else { has.plus(cell) }
  rules.any(rule => rule.mentions(property) and breaks(otherwise, rule))
}

// Whether `rest` is the example less one cell, with all of its own cells still its own.
spec fn is_without(rest: Example, example: Example, property: Property) -> Bool {
  rest.name == example.name
    and rest.note == example.note
    and rest.properties == example.properties.minus(property)
    and example.filled_in.minus(property).includes(rest.filled_in)
}

// Whether the cell is filled in, or would be in doubt if it were.
spec fn is_filled_in_or_needed(example: Example, rules: [Statement], cell: Property) -> Bool {
  example.filled_in.has(cell)
    or not is_forced(Example { ..example, filled_in: example.filled_in.plus(cell) }, rules, cell)
}

// Whether each of these cells is still filled in, unless that would put it in doubt.
pub spec fn stays_filled_in(cells: PropertySet, example: Example, rules: [Statement]) -> Bool {
  every cell in 0..max_properties {
    if cells.has(cell) { is_filled_in_or_needed(example, rules, cell) }
  }
}

// The example once a property has been removed, which changes the rules from `before` to `after`.
// Cells that were forced by way of that one become its own. Only those that have to do, so that the
// others still come into doubt if their theorems are withdrawn.
fn without_cell(
  example: Example,
  property: Property,
  before: [Statement],
  after: [Statement],
) -> Example {
  proved require every object: PropertySet {
    if obeys_all(object, before) { obeys_all(object.minus(property), after) }
  }

  claim is_without(result, example, property)
  claim doubts(result, after) == doubts(example, before).minus(property)
  claim stays_filled_in(example.filled_in.minus(property), result, after)

  // All that was forced starts as its own, and each cell that the rest force is handed back. Those
  // that hang on the property go last, since others may have been filled in from them.
  var rest = Example {
    ..example,
    properties: example.properties.minus(property),
    filled_in: doubts(example, before).minus(property),
  }

  spec start = rest
  cells = example.filled_in.minus(property)
    .members()
    .sorted_by(each => hangs_on(example, before, each, property))
  for at, cell in cells {
    invariant every earlier in cells[..at] { is_filled_in_or_needed(rest, after, earlier) }
    invariant rest == Example { ..start, filled_in: rest.filled_in }
    invariant example.filled_in.minus(property).includes(rest.filled_in)
    invariant every object: PropertySet {
      if obeys_all(object, after) {
        has_own_cells_of(object, rest) == has_own_cells_of(object, start)
      }
    }

    handed_back = Example { ..rest, filled_in: rest.filled_in.plus(cell) }

    // With fewer cells of its own, no more is forced.
    prove every other in 0..max_properties {
      not is_filled_in_or_needed(rest, after, other)
        or is_filled_in_or_needed(handed_back, after, other)
    } by {
      prove every object: PropertySet {
        if has_own_cells_of(object, Example { ..rest, filled_in: rest.filled_in.plus(other) }) {
          has_own_cells_of(object, Example {
            ..handed_back,
            filled_in: handed_back.filled_in.plus(other),
          })
        }
      }
    }

    if not is_in_doubt(handed_back, after, cell) { rest = handed_back }
  }

  prove every cell in 0..max_properties {
    if not start.filled_in.has(cell) { is_forced(rest, after, cell) }
  }

  // An object that put a cell in doubt before still does, once it's without the property.
  prove every cell in 0..max_properties {
    if start.filled_in.has(cell) { not is_forced(rest, after, cell) }
  } by {
    prove every object: PropertySet {
      if has_own_cells_of(object, example)
          and obeys_all(object, before)
          and object.has(cell) != example.properties.has(cell) {
        not is_forced(rest, after, cell)
      }
    } by {
      prove has_own_cells_of(object.minus(property), start)
      prove has_own_cells_of(object.minus(property), rest)
    }
  }

  rest
}

pub fn without_column(
  examples: [Example],
  property: Property,
  before: [Statement],
  after: [Statement],
) -> List<Example> {
  proved require every object: PropertySet {
    if obeys_all(object, before) { obeys_all(object.minus(property), after) }
  }

  claim result.size == examples.size
  claim every row, example in examples {
    is_without(result[row], example, property)
      and doubts(result[row], after) == doubts(example, before).minus(property)
      and stays_filled_in(example.filled_in.minus(property), result[row], after)
  }

  var rows = List<Example>()
  for at, example in examples {
    invariant rows.size == at

    rows.push(without_cell(example, property, before, after))
  }

  rows
}
