// An example's cells. Only its own are saved. The rest are worked out afresh from the theorems, so
// a cell is filled in for just as long as they force it, and is otherwise unknown.
import json { Json }
import ./draft { Draft }
import ./logic { Statement, breaks, obeys_all }
import ./properties { Property, PropertySet, max_properties, no_properties }

pub data Example {
  key name: Text,
  // This says nothing about a blank, where older work has what the theorems once filled in.
  properties: PropertySet,
  note: Text = "",
  // The cells that aren't the example's own.
  blanks: PropertySet = no_properties,
}

pub Example is Json { blanks as "filled_in" }

// Whether the example could turn out to be this object, going by its own cells and the rules.
pub spec fn Example.can_be(self, rules: [Statement], object: PropertySet) -> Bool {
  obeys_all(object, rules)
    and (every p in 0..max_properties { @blanks.has(p) or object.has(p) == @properties.has(p) })
}

pub fn Example.own_answers(self) -> Draft {
  claim every p in 0..max_properties {
    result.choice(p) == if @blanks.has(p) { none } else { some(@properties.has(p)) }
  }

  Draft.describing(@properties, @blanks.complement())
}

// The example whose own cells are just the answers that were chosen in these columns.
pub fn Example.answering(name: Str, note: Str, answers: Draft, columns: PropertySet) -> Example {
  claim result.name == name and result.note == note
  claim every p in 0..max_properties {
    result.own_answers().choice(p) == if columns.has(p) { answers.choice(p) } else { some(false) }
  }

  Example {
    name,
    properties: answers.has.within(columns),
    note,
    blanks: answers.blanks().within(columns),
  }
}

pub fn Example.can_obey(self, rules: [Statement]) -> Bool {
  claim result == (any object: PropertySet { @can_be(rules, object) })

  // Older work had an answer in every cell, and those obeyed the theorems. So it all still opens.
  claim result or not obeys_all(@properties, rules)

  @own_answers().is_possible(rules)
}

// Its own answers, with those that it would need to break the statement.
pub fn Example.answers_to_break(self, statement: Statement) -> Draft {
  @own_answers().union(Draft.breaking(statement))
}

pub fn Example.might_break(self, rules: [Statement], statement: Statement) -> Bool {
  claim result == (any object: PropertySet { @can_be(rules, object) and breaks(object, statement) })

  @answers_to_break(statement).is_possible(rules)
}

// An example as the table has it. `cells` has both its own and those that are filled in.
pub data Row { example: Example, cells: Draft }

pub fn Example.row(self, rules: [Statement]) -> Row {
  Row { example: self, cells: @own_answers().filled_in(rules) }
}

// Whether a rule about the property gives this cell's answer in a single step.
fn hangs_on(cells: Draft, rules: [Statement], cell: Property, property: Property) -> Bool {
  otherwise = cells.choosing(cell, not cells.has.has(cell))
  rules.any(rule => rule.mentions(property) and otherwise.refutes(rule))
}

// The example once a property has been removed, which changes the rules from `before` to `after`.
// Cells that were forced by way of that one become its own. Only those that have to do, so that the
// others are still unknown again if their theorems are withdrawn.
pub fn Example.without_cell(
  self,
  property: Property,
  before: [Statement],
  after: [Statement],
) -> Example {
  cells = @row(before).cells

  // All that was known starts as its own, and each cell that the rest force is handed back. Those
  // that hang on the property go last, since others may have been filled in from them.
  var rest = Example {
    ..self,
    properties: cells.has.minus(property),
    blanks: cells.blanks().minus(property),
  }

  filled_in = @blanks.within(cells.blanks().complement()).minus(property)
  for cell in filled_in.members().sorted_by(each => hangs_on(cells, before, each, property)) {
    handed_back = Example { ..rest, blanks: rest.blanks.plus(cell) }
    if handed_back.own_answers().answer(after, cell) is not none { rest = handed_back }
  }

  rest
}
