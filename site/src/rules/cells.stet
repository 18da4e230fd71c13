// An example's cells. Only its own are saved. The rest are worked out afresh from the theorems, so
// a cell is filled in for just as long as they force it, and is otherwise unknown.
import json { Json }
import ./answers { Answers }
import ./logic { Statement, breaks, obeys_all }
import ./properties { Property, PropertySet, max_properties, no_properties }

// Other modules read and change its own cells as Answers. `properties` is only how they're saved.
pub type Example {
  pub key name: Text,
  // Where a cell isn't its own, this may have an answer from before, which counts for nothing.
  properties: PropertySet,
  pub note: Text = "",
  // Each of these cells is either filled in or unknown.
  pub readonly not_own: PropertySet = no_properties,
}

pub Example is Json { not_own as "filled_in" }

pub fn Example.new(name: Str, own: Answers, note: Str = "") -> Example {
  claim result.name == name and result.note == note and result.not_own == own.missing()
  claim own.has.overlaps(own.lacks) or result.own_answers() == own

  Example { name, properties: own.has, note, not_own: own.missing() }
}

pub spec fn Example.has_own_cells_in(self, object: PropertySet) -> Bool {
  every p in 0..max_properties { @not_own.has(p) or object.has(p) == @properties.has(p) }
}

// Whether the example could turn out to be this object, going by its own cells and the theorems.
pub spec fn Example.can_be(self, theorems: [Statement], object: PropertySet) -> Bool {
  @has_own_cells_in(object) and obeys_all(object, theorems)
}

// Whether the cell has this answer however the example turns out.
pub spec fn Example.is_forced(self, theorems: [Statement], cell: Property, answer: Bool) -> Bool {
  every object: PropertySet { not @can_be(theorems, object) or object.has(cell) == answer }
}

// Whether the example breaks the statement however it turns out.
pub spec fn Example.must_break(self, theorems: [Statement], statement: Statement) -> Bool {
  every object: PropertySet { not @can_be(theorems, object) or breaks(object, statement) }
}

pub fn Example.own_answers(self) -> Answers {
  claim every p in 0..max_properties {
    result.choice(p) == if @not_own.has(p) { none } else { some(@properties.has(p)) }
  }

  claim every object: PropertySet { result.fits(object) == @has_own_cells_in(object) }
  claim result.missing() == @not_own and not result.has.overlaps(result.lacks)

  Answers.describing(@properties, @not_own.complement())
}

// The same example, with these as its own answers in place of those that it had.
pub fn Example.with_own_answers(self, own: Answers) -> Example {
  claim result.name == @name and result.note == @note and result.not_own == own.missing()
  claim own.has.overlaps(own.lacks) or result.own_answers() == own

  // With the same answers it's saved as it was, so Undo gets no step.
  claim (result == self) == (own.has == @own_answers().has and own.missing() == @not_own)

  not_own = own.missing()
  Example { ..self, properties: own.has.union(@properties.within(not_own)), not_own }
}

// The same example, with no answer of its own for this cell.
pub fn Example.giving_up(self, cell: Property) -> Example {
  claim result.name == @name and result.note == @note
  claim every p in 0..max_properties {
    result.own_answers().choice(p) == if p == cell { none } else { @own_answers().choice(p) }
  }

  claim result.not_own == @not_own.plus(cell)
  claim every known: PropertySet {
    if @is_about(known) and known.has(cell) { result.is_about(known) }
  }

  Example { ..self, not_own: @not_own.plus(cell) }
}

// Whether it uses nothing but these properties. Where there's no column, its cell is a plain no.
pub fn Example.is_about(self, known: PropertySet) -> Bool {
  claim result == (every p in 0..max_properties {
    known.has(p) or not (@properties.has(p) or @not_own.has(p))
  })

  known.includes(@properties) and known.includes(@not_own)
}

pub spec fn are_about(examples: [Example], known: PropertySet) -> Bool {
  every example in examples { example.is_about(known) }
}

// The example whose own cells are just the answers that were chosen in these columns.
pub fn Example.answering(name: Str, note: Str, answers: Answers, columns: PropertySet) -> Example {
  claim result.name == name and result.note == note
  claim every p in 0..max_properties {
    result.own_answers().choice(p) == if columns.has(p) { answers.choice(p) } else { some(false) }
  }

  Example {
    name,
    properties: answers.has.within(columns),
    note,
    not_own: answers.missing().within(columns),
  }
}

pub fn Example.can_obey(self, theorems: [Statement]) -> Bool {
  claim result == (any object: PropertySet { @can_be(theorems, object) })

  // Older work had an answer in every cell, and those obeyed the theorems. So it all still opens.
  claim result or not obeys_all(@properties, theorems)

  @own_answers().is_possible(theorems)
}

// Its own answers, with those that it would need to break the statement.
pub fn Example.answers_to_break(self, statement: Statement) -> Answers {
  @own_answers().union(Answers.breaking(statement))
}

pub fn Example.might_break(self, theorems: [Statement], statement: Statement) -> Bool {
  claim result
    == (any object: PropertySet { @can_be(theorems, object) and breaks(object, statement) })

  @answers_to_break(statement).is_possible(theorems)
}

// An example as the table has it. `cells` has both its own and those that are filled in.
pub data Row { example: Example, cells: Answers }

pub fn Row.unknown(self) -> PropertySet { @cells.missing() }

pub fn Example.row(self, theorems: [Statement]) -> Row {
  claim result.example == self and not result.cells.has.overlaps(result.cells.lacks)

  // Its own cells are as they were given. Any other has just the answer that's forced, if one is.
  claim result.cells.includes(@own_answers())
  claim if @can_obey(theorems) { @has_forced_cells(theorems, result.cells) }

  // An unknown cell never settles anything.
  claim if @can_obey(theorems) {
    every statement: Statement {
      result.cells.refutes(statement) == @must_break(theorems, statement)
    }
  }

  // With no unknown cell, it refutes what the one object that it describes does.
  claim if result.unknown().is_empty() {
    every statement: Statement {
      result.cells.refutes(statement) == breaks(result.cells.has, statement)
    }
  }

  cells = @own_answers().filled_in(theorems)
  prove every p in 0..max_properties { cells.choice(p) == @own_answers().answer(theorems, p) }
  prove if @can_obey(theorems) { @has_forced_cells(theorems, cells) } by {
    prove every p in 0..max_properties {
      cells.has.has(p) == @is_forced(theorems, p, true)
        and cells.lacks.has(p) == @is_forced(theorems, p, false)
    } by {
      answer_is_forced(self, theorems, p)
    }
  }

  prove if @can_obey(theorems) {
    every statement: Statement { cells.refutes(statement) == @must_break(theorems, statement) }
  } by {
    prove every statement: Statement {
      cells.refutes(statement) == @must_break(theorems, statement)
    } by {
      forced_cells_decide(self, theorems, cells, statement)
    }
  }

  prove if cells.missing().is_empty() { cells.lacks == cells.has.complement() }
  Row { example: self, cells }
}

// Whether the cells have just the answers that are forced.
pub spec fn Example.has_forced_cells(self, theorems: [Statement], cells: Answers) -> Bool {
  every p in 0..max_properties {
    cells.has.has(p) == @is_forced(theorems, p, true)
      and cells.lacks.has(p) == @is_forced(theorems, p, false)
  }
}

pub proof fn answer_is_forced(example: Example, theorems: [Statement], cell: Property) {
  require example.can_obey(theorems)

  spec answer = example.own_answers().answer(theorems, cell)
  claim (answer == true) == example.is_forced(theorems, cell, true)
  claim (answer == false) == example.is_forced(theorems, cell, false)
}

proof fn forced_cells_decide(
  example: Example,
  theorems: [Statement],
  cells: Answers,
  statement: Statement,
) {
  require example.has_forced_cells(theorems, cells)
  claim cells.refutes(statement) == example.must_break(theorems, statement)

  prove cells.has.includes(statement.premises) == (every p in 0..max_properties {
    not statement.premises.has(p) or example.is_forced(theorems, p, true)
  })

  prove if example.must_break(theorems, statement) {
    every p in 0..max_properties {
      not statement.premises.has(p) or example.is_forced(theorems, p, true)
    }
  }

  prove if statement.conclusion is :has(p) and example.must_break(theorems, statement) {
    example.is_forced(theorems, p, false)
  }
}

// Whatever an example refutes, it still does once more of its cells are answered.
pub proof fn more_answers_refute_more(before: Example, after: Example, theorems: [Statement]) {
  require after.own_answers().includes(before.own_answers())
  claim every statement: Statement {
    not before.must_break(theorems, statement) or after.must_break(theorems, statement)
  }

  prove every object: PropertySet {
    not after.own_answers().fits(object) or before.own_answers().fits(object)
  }
}
