// What pasted rows do to the table. A pasted row is an Example whose own cells are its answers.
import ./answers { Answers }
import ./cells { Example, are_about }
import ./properties { Property, PropertySet, max_properties }

pub spec fn own_cell(example: Example, property: Property) -> Bool? {
  example.own_answers().choice(property)
}

pub spec fn has_distinct_names(rows: [Example]) -> Bool {
  every later in 0..rows.size {
    every earlier in 0..later { rows[earlier].name != rows[later].name }
  }
}

spec fn is_updated_by(row: Example, before: Example, after: Example) -> Bool {
  after.name == before.name
    and after.note == before.note
    and (every p in 0..max_properties {
      own_cell(after, p)
        == if own_cell(row, p) is none { own_cell(before, p) } else { own_cell(row, p) }
    })
}

// Each example keeps its place, and is untouched unless a row names it. New ones follow, in order.
pub spec fn is_merge(before: [Example], pasted: [Example], after: [Example]) -> Bool {
  after.size >= before.size
    and (every at, example in before {
      every row in pasted {
        row.name != example.name or is_updated_by(row, example, after[at])
      }
    })
    and (every at, example in before {
      after[at] == example or pasted.any(row => row.name == example.name)
    })
    and after[before.size..]
      == pasted.filter(row => not before.any(example => example.name == row.name))
}

// The example with a pasted row's answers as its own, in place of any that it had.
pub fn updated(example: Example, row: Example) -> Example {
  claim is_updated_by(row, example, result)
  claim every known: PropertySet {
    if example.is_about(known) and row.is_about(known) { result.is_about(known) }
  }

  // With no new answer, not even what older work has in its other cells changes, so Undo gets no
  // step.
  claim (result == example) == example.own_answers().includes(row.own_answers())

  example.with_own_answers(example.own_answers().updated(row.own_answers()))
}

// The table once the rows have been pasted into it.
pub fn merged(table: [Example], pasted: [Example]) -> List<Example> {
  claim if has_distinct_names(pasted) { is_merge(table, pasted, result) }
  claim if has_distinct_names(table) and has_distinct_names(pasted) { has_distinct_names(result) }
  claim every known: PropertySet {
    if are_about(table, known) and are_about(pasted, known) { are_about(result, known) }
  }

  kept = table.map(example => {
    row = pasted.first_where(row => row.name == example.name) else return example
    updated(example, row)
  })

  kept + pasted.filter(row => not table.any(example => example.name == row.name))
}

pub fn repeated_name(pasted: [Example]) -> Text? {
  claim (result is none) == has_distinct_names(pasted)

  for at, row in pasted {
    if pasted[..at].any(earlier => earlier.name == row.name) { return row.name }
  }

  none
}

// The own answers of one example that a paste would reverse, as they would then be.
pub data Reversal { key name: Text, to: Answers }

// What a paste would do. `added` and `updated` have the examples' names.
pub data Preview {
  added: List<Text> = [],
  updated: List<Text> = [],
  reversals: List<Reversal> = [],
}

pub fn Preview.changes_nothing(self) -> Bool { @added.is_empty() and @updated.is_empty() }

spec fn Reversal.is_between(self, before: Example, after: Example) -> Bool {
  @name == before.name
    and not @to.given().is_empty()
    and (every p in 0..max_properties {
      @to.has.has(p) == (own_cell(before, p) == false and own_cell(after, p) == true)
        and @to.lacks.has(p) == (own_cell(before, p) == true and own_cell(after, p) == false)
    })
}

spec fn reverses_nothing(before: Example, after: Example) -> Bool {
  every p in 0..max_properties {
    own_cell(before, p) is none
      or own_cell(after, p) is none
      or own_cell(after, p) == own_cell(before, p)
  }
}

// Whether it names just the examples that are new or changed, and just the reversed answers.
pub spec fn Preview.describes(self, before: [Example], after: [Example]) -> Bool {
  after.size >= before.size
    and @added == after[before.size..].map(example => example.name)
    and @updated
      == range_list(0, before.size).filter(at => after[at] != before[at]).map(at => before[at].name)
    and (every at, example in before {
      reverses_nothing(example, after[at])
        or (any found in @reversals { found.is_between(example, after[at]) })
    })
    and (every found in @reversals {
      any at in 0..before.size { found.is_between(before[at], after[at]) }
    })
}

fn reversal(before: Example, after: Example) -> Reversal? {
  claim (result is none) == reverses_nothing(before, after)
  claim if result is some(found) { found.is_between(before, after) }

  to = before.own_answers().reversed_by(after.own_answers())
  if to.given().is_empty() { none } else { Reversal { name: before.name, to } }
}

// `after` has the rows of `before` in their places, and then any new ones.
pub fn compare(before: [Example], after: [Example]) -> Preview {
  require after.size >= before.size
  claim result.describes(before, after)
  claim result.changes_nothing() == (after == before)

  var preview = Preview { added: after[before.size..].map(example => example.name) }
  for at, example in before {
    if after[at] != example { preview.updated.push(example.name) }
    if reversal(example, after[at]) is some(found) { preview.reversals.push(found) }
  }

  preview
}
