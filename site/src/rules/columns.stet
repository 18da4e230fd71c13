// What adding or removing a property does to an example's cells.
import ./answers { Answers }
import ./cells { Example, answer_is_forced, are_about }
import ./logic { Statement, breaks, obeys_all }
import ./properties { Property, PropertySet, max_properties }

// The example with this answer of its own, or with none.
fn with_cell(example: Example, property: Property, answer: Bool?) -> Example {
  claim result.name == example.name and result.note == example.note
  claim result.own_answers() == example.own_answers().choosing(property, answer)
  claim result.not_own
    == if answer is none { example.not_own.plus(property) } else { example.not_own.minus(property) }

  claim every known: PropertySet {
    if example.is_about(known) { result.is_about(known.plus(property)) }
  }

  example.with_own_answers(example.own_answers().choosing(property, answer))
}

// Whether the tables have the same rows, with the same own cells outside one property's column.
pub spec fn differ_only_in(property: Property, before: [Example], after: [Example]) -> Bool {
  after.size == before.size
    and (every row in 0..before.size {
      after[row].name == before[row].name
        and after[row].note == before[row].note
        and (every other in 0..max_properties {
          other == property
            or after[row].own_answers().choice(other) == before[row].own_answers().choice(other)
        })
    })
}

// Whether the tables' rows refute the same statements, of those that don't mention the property.
spec fn refute_alike(
  property: Property,
  examples: [Example],
  theorems: [Statement],
  others: [Example],
  their_theorems: [Statement],
) -> Bool {
  others.size == examples.size
    and (every row, example in examples {
      every statement: Statement {
        statement.mentions(property)
          or others[row].must_break(their_theorems, statement)
            == example.must_break(theorems, statement)
      }
    })
}

// `answers` has a yes or a no by an example's name, for a property that no theorem mentions.
pub fn with_column(
  examples: [Example],
  property: Property,
  answers: Map<Text, Bool>,
  theorems: [Statement],
) -> List<Example> {
  proved require every example in examples { example.can_obey(theorems) }
  proved require every theorem in theorems { not theorem.mentions(property) }
  claim differ_only_in(property, examples, result)
  claim refute_alike(property, examples, theorems, result, theorems)
  claim every example in result {
    example.can_obey(theorems)
      and example.own_answers().choice(property) == answers.get(example.name)
  }

  claim every known: PropertySet {
    if are_about(examples, known) { are_about(result, known.plus(property)) }
  }

  rows = examples.map(example => with_cell(example, property, answers.get(example.name)))
  prove every row, example in examples {
    rows[row].can_obey(theorems)
      and (every statement: Statement {
        statement.mentions(property)
          or rows[row].must_break(theorems, statement) == example.must_break(theorems, statement)
      })
  } by {
    unmentioned_cell_is_idle(example, rows[row], property, theorems)
    unmentioned_cell_is_idle(rows[row], example, property, theorems)
  }

  rows
}

// A cell that no theorem mentions has no bearing on a statement that doesn't mention it either.
proof fn unmentioned_cell_is_idle(
  one: Example,
  other: Example,
  property: Property,
  theorems: [Statement],
) {
  require one.own_answers().choosing(property, none) == other.own_answers().choosing(property, none)
  require every theorem in theorems { not theorem.mentions(property) }
  claim if one.can_obey(theorems) { other.can_obey(theorems) }
  claim every statement: Statement {
    if not statement.mentions(property) and other.must_break(theorems, statement) {
      one.must_break(theorems, statement)
    }
  }

  // Whatever one can turn out to be, the other can be its twin, which breaks the same statements.
  prove every object: PropertySet {
    if one.can_be(theorems, object) { other.can_be(theorems, twin(object, other, property)) }
  } by {
    prove every theorem in theorems {
      breaks(twin(object, other, property), theorem) == breaks(object, theorem)
    }
  }

  prove every statement: Statement {
    every object: PropertySet {
      if not statement.mentions(property)
          and other.must_break(theorems, statement)
          and one.can_be(theorems, object) {
        breaks(object, statement)
      }
    }
  }
}

spec fn says_yes(example: Example, cell: Property) -> Bool { example.own_answers().has.has(cell) }

// The object, but with the example's answer for one property.
spec fn twin(object: PropertySet, example: Example, property: Property) -> PropertySet {
  if says_yes(example, property) { object.plus(property) } else { object.minus(property) }
}

// Whether a theorem about the property gives this cell's answer in a single step.
fn hangs_on(cells: Answers, theorems: [Statement], cell: Property, property: Property) -> Bool {
  otherwise = cells.choosing(cell, not cells.has.has(cell))
  theorems.any(theorem => theorem.mentions(property) and otherwise.refutes(theorem))
}

// Whether the cell would be unknown if it weren't the example's own, supposing that it is.
spec fn is_needed_if_own(example: Example, theorems: [Statement], cell: Property) -> Bool {
  example.not_own.has(cell)
    or not example.giving_up(cell).is_forced(theorems, cell, says_yes(example, cell))
}

// Whether `rest` is the example less one cell, once the theorems have gone from `before` to
// `after`. Each other cell reads as it did. Its own stay its own, and no others join them
// needlessly.
pub spec fn is_kept_as(
  example: Example,
  rest: Example,
  property: Property,
  before: [Statement],
  after: [Statement],
) -> Bool {
  rest.name == example.name
    and rest.note == example.note
    and rest.row(after).cells == example.row(before).cells.choosing(property, false)
    and example.not_own.minus(property).includes(rest.not_own)
    and (every cell in 0..max_properties {
      not example.not_own.minus(property).has(cell) or is_needed_if_own(rest, after, cell)
    })
}

// The example once a property has been removed, which changes the theorems from `before` to
// `after`. Cells that were forced by way of that one become its own. Only those that have to do, so
// that the others are still unknown again if their theorems are withdrawn.
fn without_cell(
  example: Example,
  property: Property,
  before: [Statement],
  after: [Statement],
) -> Example {
  proved require example.can_obey(before)
  proved require every object: PropertySet {
    if obeys_all(object, before) { obeys_all(object.minus(property), after) }
  }

  claim is_kept_as(example, result, property, before, after) and result.can_obey(after)
  claim every known: PropertySet {
    if example.is_about(known) { result.is_about(known.minus(property)) }
  }

  cells = example.row(before).cells

  // All that was known starts as its own, and each cell that the rest force is handed back. Those
  // that hang on the property go last, since others may have been filled in from them.
  var rest = Example(example.name, cells.choosing(property, false), note: example.note)
  spec start = rest
  prove start.own_answers() == cells.choosing(property, false)
  prove start.not_own == cells.missing().minus(property)
  prove example.not_own.includes(cells.missing())
  prove every known: PropertySet {
    if example.is_about(known) { start.is_about(known.minus(property)) }
  }

  proof known_cells_outlast(example, start, property, before, after)
  filled_in = example.not_own.within(cells.missing().complement()).minus(property)
  order = filled_in.members().sorted_by(each => hangs_on(cells, before, each, property))
  for at, cell in order {
    invariant every earlier in order[..at] { is_needed_if_own(rest, after, earlier) }
    invariant example.not_own.minus(property).includes(rest.not_own)
      and rest.not_own.includes(start.not_own)

    // Handing a cell back never changes what the example could turn out to be.
    invariant every object: PropertySet {
      rest.can_be(after, object) == start.can_be(after, object)
    }

    prove filled_in.has(cell)
    prove every known: PropertySet {
      not example.is_about(known) or known.minus(property).has(cell)
    }

    handed_back = rest.giving_up(cell)
    prove example.not_own.minus(property).includes(rest.not_own.plus(cell))
    proof handing_back(rest, handed_back, after, cell)
    if handed_back.own_answers().answer(after, cell) == rest.own_answers().has.has(cell) {
      rest = handed_back
    }
  }

  prove every cell in 0..max_properties { not filled_in.has(cell) or order.has(cell) }
  proof alike_examples_read_alike(rest, start, after)
  prove every cell in 0..max_properties {
    not example.not_own.minus(property).has(cell) or is_needed_if_own(rest, after, cell)
  } by {
    prove not example.not_own.minus(property).has(cell)
      or filled_in.has(cell)
      or start.not_own.has(cell)
  }

  rest
}

pub fn without_column(
  examples: [Example],
  property: Property,
  before: [Statement],
  after: [Statement],
) -> List<Example> {
  proved require every example in examples { example.can_obey(before) }
  proved require every object: PropertySet {
    if obeys_all(object, before) { obeys_all(object.minus(property), after) }
  }

  claim result.size == examples.size
  claim refute_alike(property, examples, before, result, after)
  claim every row, example in examples {
    is_kept_as(example, result[row], property, before, after) and result[row].can_obey(after)
  }

  claim every known: PropertySet {
    if are_about(examples, known) { are_about(result, known.minus(property)) }
  }

  var rows = List<Example>()
  for example in examples { rows.push(without_cell(example, property, before, after)) }

  prove every row, example in examples {
    every statement: Statement {
      statement.mentions(property)
        or rows[row].must_break(after, statement) == example.must_break(before, statement)
    }
  } by {
    kept_cells_refute_alike(example, rows[row], property, before, after)
  }

  rows
}

// So the table says just what it did about the other properties.
proof fn kept_cells_refute_alike(
  example: Example,
  rest: Example,
  property: Property,
  before: [Statement],
  after: [Statement],
) {
  require is_kept_as(example, rest, property, before, after)
  claim every statement: Statement {
    statement.mentions(property)
      or rest.row(after).cells.refutes(statement) == example.row(before).cells.refutes(statement)
  }
}

// A cell can stop being the example's own just when that's filled in with its answer again.
proof fn handing_back(
  example: Example,
  handed_back: Example,
  theorems: [Statement],
  cell: Property,
) {
  require example.can_obey(theorems) and handed_back == example.giving_up(cell)
  claim if handed_back.own_answers().answer(theorems, cell) == says_yes(example, cell) {
    every object: PropertySet {
      handed_back.can_be(theorems, object) == example.can_be(theorems, object)
    }
  } else {
    is_needed_if_own(example, theorems, cell)
  }

  // With fewer cells of its own, no more is forced.
  claim every other in 0..max_properties {
    not is_needed_if_own(example, theorems, other) or is_needed_if_own(handed_back, theorems, other)
  }

  prove every object: PropertySet {
    example.not_own.has(cell)
      or example.has_own_cells_in(object)
        == (handed_back.has_own_cells_in(object) and object.has(cell) == says_yes(example, cell))
  }

  answer_is_forced(handed_back, theorems, cell)
  prove every other in 0..max_properties {
    not is_needed_if_own(example, theorems, other) or is_needed_if_own(handed_back, theorems, other)
  } by {
    prove every object: PropertySet {
      if example.giving_up(other).can_be(theorems, object) {
        handed_back.giving_up(other).can_be(theorems, object)
      }
    }
  }
}

proof fn alike_examples_read_alike(one: Example, other: Example, theorems: [Statement]) {
  require other.can_obey(theorems)
  require every object: PropertySet {
    one.can_be(theorems, object) == other.can_be(theorems, object)
  }

  claim one.can_obey(theorems) and one.row(theorems).cells == other.row(theorems).cells

  forced_cells_are_the_row(one, theorems, other.row(theorems).cells)
}

proof fn forced_cells_are_the_row(example: Example, theorems: [Statement], cells: Answers) {
  require example.can_obey(theorems) and example.has_forced_cells(theorems, cells)
  claim example.row(theorems).cells == cells

  spec found = example.row(theorems).cells

  prove found.has.includes(cells.has) and cells.has.includes(found.has)
  prove found.lacks.includes(cells.lacks) and cells.lacks.includes(found.lacks)
}

// If all of an example's known cells are made its own, they read the same without the property.
proof fn known_cells_outlast(
  example: Example,
  rest: Example,
  property: Property,
  before: [Statement],
  after: [Statement],
) {
  require example.can_obey(before)
  require every object: PropertySet {
    if obeys_all(object, before) { obeys_all(object.minus(property), after) }
  }

  require rest.own_answers() == example.row(before).cells.choosing(property, false)
  claim rest.can_obey(after)
  claim rest.row(after).cells == example.row(before).cells.choosing(property, false)

  spec cells = example.row(before).cells
  spec kept = cells.choosing(property, false)
  prove example.has_forced_cells(before, cells)

  // Whatever it could turn out to be, it still can, less the property. So no unknown cell is
  // forced.
  prove every object: PropertySet {
    if example.can_be(before, object) { rest.can_be(after, object.minus(property)) }
  } by {
    prove every p in 0..max_properties {
      rest.not_own.has(p) or object.minus(property).has(p) == says_yes(rest, p)
    }
  }

  prove rest.can_obey(after)
  prove every p in 0..max_properties {
    kept.has.has(p) == rest.is_forced(after, p, true)
      and kept.lacks.has(p) == rest.is_forced(after, p, false)
  } by {
    if rest.not_own.has(p) {
      prove not example.is_forced(before, p, true) and not example.is_forced(before, p, false)
      prove every object: PropertySet { object.minus(property).has(p) == object.has(p) }
      prove not rest.is_forced(after, p, true) and not rest.is_forced(after, p, false)
    } else {
      // Any other cell is now its own, so just that answer is forced.
      prove rest.is_forced(after, p, says_yes(rest, p))
      prove not rest.is_forced(after, p, not says_yes(rest, p))
    }
  }

  forced_cells_are_the_row(rest, after, kept)
}
